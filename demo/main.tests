import system { FakeLog, FakeStdout }

test "the demo explains a lowered order, a gentler one, and then a contradiction" {
  var stdout = FakeStdout.new()
  code = with Console = edit stdout, Log = FakeLog.new() { main() }
  expect code == 0
  expect stdout.out.utf8_lossy() == """
    New order, lowered: RAIL, REFUND, CLOUD, EATS, UBER
    The rule for UBER moved from position 0 to 4, because:
      "UBER EATS" belongs in meals
    The rule for CLOUD moved from position 1 to 2, because:
      REFUND has to come before CLOUD
    The past payment "UBER REFUND" changes from travel to refunds
    The past payment "UBER EATS 0412" changes from travel to meals
    The past payment "CLOUD REFUND" changes from software to refunds

    The gentler way:
    New order, raised: EATS, UBER, REFUND, CLOUD, RAIL
    The rule for REFUND moved from position 3 to 2, because:
      REFUND has to come before CLOUD
    The rule for EATS moved from position 4 to 0, because:
      "UBER EATS" belongs in meals
    The past payment "UBER EATS 0412" changes from travel to meals
    The past payment "CLOUD REFUND" changes from software to refunds

    After two more corrections:
    No order satisfies all of these:
      "UBER EATS" belongs in meals
      "CLOUD PLAN 5 SEATS" belongs in software
      "UBER ST CLOUD" belongs in travel

    """
}
