import system { FakeLog, FakeStdout }

test "the demo explains a new order, and then a contradiction" {
  var stdout = FakeStdout.new()
  code = with Console = edit stdout, Log = FakeLog.new() { main() }
  expect code == 0
  expect stdout.out.utf8_lossy() == """
    New order: EATS, UBER, REFUND, CLOUD, RAIL
    The rule for UBER moved down, because:
      "UBER EATS" belongs in meals
    The rule for CLOUD moved down, because:
      REFUND has to come before CLOUD

    After two more corrections:
    No order satisfies all of these:
      "UBER EATS" belongs in meals
      "CLOUD PLAN 5 SEATS" belongs in software
      "UBER ST CLOUD" belongs in travel

    """
}
