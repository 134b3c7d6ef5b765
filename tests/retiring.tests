// What follows when a rule is retired.

import ruleorder { Answer, Contradiction, Example, Move, Orphan, Precedence, Rule, Way, reorder }
import ./support/failure { Unreadable }
import ./support/ledger { Ledger, change, is_in }

fn retiring(retired: [Size]) -> Ledger {
  var ledger = Ledger {}
  for rule in retired { ledger.rules[rule].is_retired = true }

  ledger
}

fn first_example_alone() -> Answer<Text, Text> {
  :contradiction(Contradiction { examples: [0], precedences: [] })
}

test "retiring the rule that hid another moves nothing, but changes past inputs" {
  ledger = retiring([0])
  found = ledger.ordering(each(Way.all))
  expect found.order == [0, 1, 2, 3] and found.moves.is_empty()
  expect found.rules == ledger.rules and found.rules[0].is_retired
  expect found.changes == [change(0, 0, 1), change(1, 0, 3)]
}

test "a retired rule takes no past input from a rule that sinks below it" {
  ledger = retiring([1])
  lowered = ledger.ordering(:lower)
  expect lowered.order == [1, 2, 3, 0]
  expect lowered.moves == [Move { from: 0, to: 3, examples: [0], precedences: [] }]
  expect lowered.changes == [change(1, 0, 3), change(2, 1, 2)]

  raised = ledger.ordering(:raise)
  expect raised.order == [3, 0, 1, 2]
  expect raised.moves == [Move { from: 3, to: 0, examples: [0], precedences: [] }]
  expect raised.changes == lowered.changes
  expect ledger.ordering(:gentler) == lowered
}

test "a retired rule can't get an example right" {
  fallback: Text? = if each(true, false) { "books" } else { none }
  expect Ledger { ..retiring([3]), fallback }.answer(each(Way.all), is_in) == first_example_alone()
}

test "an example that only retired rules match is left to the fallback" {
  way = each(Way.all)
  ledger = Ledger { ..retiring([0, 3]), past: [] }
  found = Ledger { ..ledger, fallback: "books" }.ordering(way)
  expect found.order == [0, 1, 2, 3] and found.moves.is_empty()
  expect ledger.answer(way, is_in) == first_example_alone()
}

test "a precedence that names a retired rule still binds" {
  ledger = Ledger { ..retiring([0]), precedences: [Precedence { earlier: 3, later: 0 }] }
  lowered = ledger.ordering(:lower)
  expect lowered.order == [1, 2, 3, 0]
  expect lowered.moves == [Move { from: 0, to: 3, examples: [], precedences: [0] }]
  expect lowered.changes == [change(0, 0, 1), change(1, 0, 3)]

  raised = ledger.ordering(:raise)
  expect raised.order == [3, 0, 1, 2]
  expect raised.moves == [Move { from: 3, to: 0, examples: [], precedences: [0] }]
  expect raised.changes == lowered.changes
}

test "a retired rule's past input only changes if the rule that takes it over disagrees" {
  way = each(Way.all)
  var ledger = Ledger {
    rules: [
      Rule { condition: "A", outcome: "x", is_retired: true },
      Rule { condition: "B", outcome: "y" },
      Rule { condition: "C", outcome: "x" },
    ],
    examples: [],
    past: ["AC", "ABC"],
  }

  kept = ledger.ordering(way)
  expect kept.order == [0, 1, 2] and kept.changes == [change(1, 0, 1)]

  ledger.examples.push(Example { input: "BC", approved: "x" })
  moved = ledger.ordering(way)
  expect moved.order == [0, 2, 1] and moved.changes.is_empty()
}

test "a past input that only retired rules match is an orphan of the first of them" {
  ledger = Ledger { ..retiring([1, 2]), past: ["RAIL", "CASH", "RAIL FEE", "FEE KINDLE", "RAIL"] }
  found = ledger.ordering(each(Way.all))
  expect found.changes == [change(3, 1, 3)]
  expect found.orphans == [
    Orphan { input: 0, old_rule: 2 },
    Orphan { input: 2, old_rule: 1 },
    Orphan { input: 4, old_rule: 2 },
  ]
}

test "it isn't listed if the fallback is the outcome that it had" {
  ledger = Ledger { ..retiring([1, 2]), fallback: "travel", past: ["RAIL", "RAIL FEE"] }
  found = ledger.ordering(each(Way.all))
  expect found.changes.is_empty() and found.orphans == [Orphan { input: 1, old_rule: 1 }]
}

test "an outcome of none is lost too, unless the fallback is some(none)" {
  rules: List<Rule<Text, Int?>> = [Rule { condition: "A", outcome: none, is_retired: true }]
  examples = List<Example<Text, Int?>>()
  past: List<Text> = ["A"]
  expect reorder(rules, examples, [], is_in, past: past) is :ordered(lost)
    and lost.orphans == [Orphan { input: 0, old_rule: 0 }]
  expect reorder(rules, examples, [], is_in, fallback: some(none), past: past) is :ordered(kept)
    and kept.orphans.is_empty()
}

test "a failure on a retired rule fails the call, on an example or a past input" {
  ledger = retiring([2])
  asked = each(ledger, Ledger { ..ledger, past: [] }, Ledger { ..ledger, examples: [] })
  expect asked.answer(each(Way.all), (word, payment) => {
    if word == "RAIL" { fail Unreadable { text: word } }
    is_in(word, payment)
  }) fails Unreadable { text: "RAIL" }
}

test "a retired rule is tried once on each example and past input, like any other" {
  var tried = List<(Text, Text)>()
  _ = retiring([each(0..3)]).answer(each(Way.all), (word, payment) => {
    tried.push((word, payment))
    is_in(word, payment)
  })

  expect tried.size == 4 * 5 and Set.of(tried).size == tried.size
}
