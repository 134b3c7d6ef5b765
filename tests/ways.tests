// Lowering, raising and the gentler way, and the past inputs that each changes.

import ruleorder { Contradiction, Example, Move, Precedence, Rule, Way, reorder }
import ./support/failure { Unreadable }
import ./support/ledger { Ledger, change, is_in }

test "lowering the broad rule changes an input that had nothing to do with the example" {
  found = Ledger {}.ordering(:lower)
  expect found.way == :lowered and found.order == [1, 2, 3, 0]
  expect found.moves == [Move { from: 0, to: 3, examples: [0], precedences: [] }]
  expect found.changes == [change(0, 0, 1), change(1, 0, 3)]
}

test "naming no way lowers" {
  Ledger { rules, examples, past, .. } = Ledger {}
  expect reorder(rules, examples, [], is_in, past: past) == Ledger {}.answer(:lower, is_in)
}

test "raising the hidden rule changes only the input that's like the example" {
  found = Ledger {}.ordering(:raise)
  expect found.way == :raised and found.order == [3, 0, 1, 2]
  expect found.moves == [Move { from: 3, to: 0, examples: [0], precedences: [] }]
  expect found.changes == [change(1, 0, 3)]
  expect Ledger {}.ordering(:gentler) == found
}

test "a past input that's given twice counts twice" {
  ledger = Ledger { past: ["KINDLE FEE", "AMAZON FEE", "KINDLE FEE"] }
  expect ledger.ordering(:raise).changes == [change(0, 1, 3), change(2, 1, 3)]

  gentler = ledger.ordering(:gentler)
  expect gentler == ledger.ordering(:lower) and gentler.changes == [change(1, 0, 1)]
}

test "with no past inputs and one move each, the gentler way lowers" {
  ledger = Ledger { past: [] }
  expect ledger.ordering(:gentler) == ledger.ordering(:lower)
}

test "a raised rule takes along a rule that has to stay before it" {
  ledger = Ledger { precedences: [Precedence { earlier: 2, later: 3 }] }
  found = ledger.ordering(:raise)
  expect found.order == [2, 3, 0, 1]
  expect found.moves == [
    Move { from: 2, to: 0, examples: [], precedences: [0] },
    Move { from: 3, to: 1, examples: [0], precedences: [] },
  ]

  expect found.changes == [change(1, 0, 3), change(2, 1, 2)]

  // Lowering changes as many past inputs, but has fewer moves.
  gentler = ledger.ordering(:gentler)
  expect gentler == ledger.ordering(:lower)
    and gentler.changes.size == 2
    and gentler.moves.size == 1
}

test "both ways can give one order, with different moves, and a new rule needn't be a change" {
  ledger = Ledger {
    rules: [
      Rule { condition: "A", outcome: "x" },
      Rule { condition: "B", outcome: "y" },
      Rule { condition: "C", outcome: "y" },
    ],
    examples: [Example { input: "ABC", approved: "y" }, Example { input: "AB", approved: "x" }],
    past: ["BC"],
  }

  lowered = ledger.ordering(:lower)
  raised = ledger.ordering(:raise)
  expect lowered.order == [2, 0, 1] and raised.order == [2, 0, 1]
  expect lowered.moves.map(move => move.from) == [0, 1]
  expect raised.moves == [Move { from: 2, to: 0, examples: [0], precedences: [] }]
  expect lowered.changes.is_empty() and raised.changes.is_empty()
  expect ledger.ordering(:gentler) == raised
}

test "an order that already works is left unchanged in every way" {
  way = each(Way.all)
  ledger = Ledger { examples: [Example { input: "AMAZON KINDLE", approved: "supplies" }] }
  found = ledger.ordering(way)
  expect found.order == [0, 1, 2, 3] and found.moves.is_empty() and found.changes.is_empty()
  expect found.way == if way == :raise { :raised } else { :lowered }
}

test "a past input that no rule matches never changes, with a fallback or without" {
  fallback: Text? = if each(true, false) { "other" } else { none }
  expect Ledger { fallback, past: ["CASH"] }.ordering(each(Way.all)).changes.is_empty()
}

test "a past input that the same rule still decides doesn't change, even if its outcome is NaN" {
  nan = 0.0 / 0.0
  rules = [
    Rule { condition: "a", outcome: 1.0 },
    Rule { condition: "b", outcome: nan },
    Rule { condition: "c", outcome: 2.0 },
  ]

  examples = [Example { input: "ac", approved: 2.0 }]
  answer = reorder(rules, examples, [], (letter, word) => word.contains(letter), past: ["bc", "ab"])
  expect answer is :ordered(found) and found.changes == [change(1, 0, 1)]
}

test "each rule is tried once on each example and past input" {
  var tried = List<(Text, Text)>()
  _ = Ledger {}.answer(each(Way.all), (word, payment) => {
    tried.push((word, payment))
    is_in(word, payment)
  })

  expect tried.size == 4 * 5 and Set.of(tried).size == tried.size
}

fn fails_on_cash(word: Text, payment: Text) -> Bool {
  if payment == "CASH" { fail Unreadable { text: payment } }
  is_in(word, payment)
}

test "a failure on a past input fails the call, even if the order already works" {
  ledger = each(Ledger {}, Ledger { examples: [] })
  expect ledger.answer(each(Way.all), fails_on_cash) fails Unreadable { text: "CASH" }
}

fn never_on_past(word: Text, payment: Text) -> Bool {
  if Ledger {}.past.has(payment) { panic("a past input was tried") }
  is_in(word, payment)
}

test "past inputs aren't tried once there's a contradiction" {
  way = each(Way.all)
  var ledger = Ledger {}
  ledger.examples.push(Example { input: "AMAZON KINDLE", approved: "supplies" })
  clash = Contradiction { examples: [0, 1], precedences: [] }
  expect ledger.answer(way, fails_on_cash) == :contradiction(clash)
  expect ledger.answer(way, never_on_past) == :contradiction(clash)

  ledger.examples.push(Example { input: "RAIL", approved: "meals" })
  expect ledger.answer(way, never_on_past)
    == :contradiction(Contradiction { ..clash, examples: [2] })
}

test "past inputs aren't tried once the precedences are refused" {
  ledger = Ledger { precedences: [Precedence { earlier: 1, later: 1 }] }
  expect ledger.answer(each(Way.all), never_on_past) fails :circular([0])
}
