// A bookkeeper's rules, where AMAZON hides KINDLE from far above it.

import ruleorder {
  Answer, Change, Contradiction, Example, Move, Ordering, Precedence, Rule, reorder,
}

data Ledger {
  rules: List<Rule<Text, Text>> = [
    Rule { condition: "AMAZON", outcome: "supplies" },
    Rule { condition: "FEE", outcome: "bank" },
    Rule { condition: "RAIL", outcome: "travel" },
    Rule { condition: "KINDLE", outcome: "books" },
  ],
  examples: List<Example<Text, Text>> = [Example { input: "AMAZON KINDLE", approved: "books" }],
  precedences: List<Precedence> = [],
  fallback: Text? = none,
  past: List<Text> = ["AMAZON FEE", "AMAZON KINDLE 2", "RAIL FEE", "CASH"],
}

fn is_in(word: Text, payment: Text) -> Bool { payment.contains(word) }

fn Ledger.answer<E>(self, matches: fn(Text, Text) -> Bool fails E) -> Answer<Text, Text> {
  reorder(@rules, @examples, @precedences, matches, @fallback, past: @past)
}

fn Ledger.ordering(self) -> Ordering<Text, Text> {
  :ordered(found) = @answer(is_in) else panic("expected an order")
  found
}

fn change(input: Size, old_rule: Size, new_rule: Size) -> Change {
  Change { input, old_rule, new_rule }
}

test "lowering the broad rule changes an input that had nothing to do with the example" {
  found = Ledger {}.ordering()
  expect found.order == [1, 2, 3, 0]
  expect found.moves == [Move { from: 0, to: 3, examples: [0], precedences: [] }]
  expect found.changes == [change(0, 0, 1), change(1, 0, 3)]
}

test "a past input that no rule matches never changes, with a fallback or without" {
  fallback: Text? = if each(true, false) { "other" } else { none }
  expect Ledger { fallback, past: ["CASH"] }.ordering().changes.is_empty()
}

test "a past input that the same rule still decides doesn't change, even if its outcome is NaN" {
  nan = 0.0 / 0.0
  rules = [
    Rule { condition: "a", outcome: 1.0 },
    Rule { condition: "b", outcome: nan },
    Rule { condition: "c", outcome: 2.0 },
  ]

  examples = [Example { input: "ac", approved: 2.0 }]
  answer = reorder(rules, examples, [], (letter, word) => word.contains(letter), past: ["bc", "ab"])
  expect answer is :ordered(found) and found.changes == [change(1, 0, 1)]
}

test "each rule is tried once on each example and past input" {
  var tried = List<(Text, Text)>()
  _ = Ledger {}.answer((word, payment) => {
    tried.push((word, payment))
    is_in(word, payment)
  })

  expect tried.size == 4 * 5 and Set.of(tried).size == tried.size
}

data Unreadable { payment: Text }

fn fails_on_cash(word: Text, payment: Text) -> Bool {
  if payment == "CASH" { fail Unreadable { payment } }
  is_in(word, payment)
}

test "a failure on a past input fails the call, even if the order already works" {
  ledger = each(Ledger {}, Ledger { examples: [] })
  expect ledger.answer(fails_on_cash) fails Unreadable { payment: "CASH" }
}

fn never_on_past(word: Text, payment: Text) -> Bool {
  if Ledger {}.past.has(payment) { panic("a past input was tried") }
  is_in(word, payment)
}

test "past inputs aren't tried once there's a contradiction" {
  var ledger = Ledger {}
  ledger.examples.push(Example { input: "AMAZON KINDLE", approved: "supplies" })
  clash = Contradiction { examples: [0, 1], precedences: [] }
  expect ledger.answer(fails_on_cash) == :contradiction(clash)
  expect ledger.answer(never_on_past) == :contradiction(clash)

  ledger.examples.push(Example { input: "RAIL", approved: "meals" })
  expect ledger.answer(never_on_past) == :contradiction(Contradiction { ..clash, examples: [2] })
}

test "past inputs aren't tried once the precedences are refused" {
  ledger = Ledger { precedences: [Precedence { earlier: 1, later: 1 }] }
  expect ledger.answer(never_on_past) fails :circular([0])
}
