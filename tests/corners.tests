// Corners of the behavior that are easy to change by accident. Each is the same in every way,
// unless it says otherwise.

import ruleorder {
  Answer, Change, Contradiction, Example, Move, Ordering, Orphan, Precedence, Rule, Way, reorder,
}
import ./support/failure { Unreadable }

// A rule matches the words that contain its letter.
fn has_letter(letter: Str, word: Str) -> Bool {
  if word == "?" { fail Unreadable { text: word } }
  word.contains(letter)
}

data Problem {
  rules: List<(Str, F64)> = [("a", 1.0), ("b", 2.0), ("c", 3.0), ("d", 4.0)],
  retired: List<Size> = [],
  examples: List<(Str, F64)> = [],
  precedences: List<(Int, Int)> = [],
  fallback: F64? = none,
  past: List<Str> = [],
}

fn Problem.answer_by<E>(self, way: Way, matches: fn(Str, Str) -> Bool fails E) -> Answer<Str, F64> {
  var rules = @rules.map(((condition, outcome)) => Rule { condition, outcome })
  for at in @retired { rules[at].is_retired = true }

  examples = @examples.map(((input, approved)) => Example { input, approved })
  precedences = @precedences.map(((earlier, later)) => Precedence { earlier, later })
  reorder(rules, examples, precedences, matches, @fallback, way, @past)
}

fn Problem.answer(self, way: Way) -> Answer<Str, F64> { @answer_by(way, has_letter) }

fn Problem.ordering(self, way: Way) -> Ordering<Str, F64> {
  :ordered(found) = @answer(way) else panic("expected an order")
  found
}

fn blaming(examples: [Size], precedences: [Size] = []) -> Answer<Str, F64> {
  :contradiction(Contradiction { examples, precedences })
}

test "a lowered rule can end up higher than it began" {
  problem = Problem { examples: [("abc", 3.0), ("cd", 4.0)] }
  lowered = problem.ordering(:lower)
  expect lowered.order == [3, 2, 0, 1]
  expect lowered.moves == [
    Move { from: 0, to: 2, examples: [0], precedences: [] },
    Move { from: 1, to: 3, examples: [0], precedences: [] },
    Move { from: 2, to: 1, examples: [1], precedences: [] },
  ]

  raised = problem.ordering(:raise)
  expect raised.order == [3, 2, 0, 1]
  expect raised.moves == [
    Move { from: 2, to: 1, examples: [0], precedences: [] },
    Move { from: 3, to: 0, examples: [1], precedences: [] },
  ]

  expect raised.way == :raised and problem.ordering(:gentler) == raised
}

test "a move names both of two equal precedences, and a contradiction names the later one" {
  way = each(Way.all)
  problem = Problem { precedences: [(1, 0), (1, 0)] }
  found = problem.ordering(way)
  from: Size = if way == :raise { 1 } else { 0 }
  expect found.order == [1, 0, 2, 3]
  expect found.moves == [Move { from, to: 1 - from, examples: [], precedences: [0, 1] }]
  expect Problem { ..problem, examples: [("ab", 1.0)] }.answer(way) == blaming([0], [1])
}

test "an unknown rule is refused ahead of a circle, and before any match is tested" {
  problem = Problem { examples: [("?", 1.0)], precedences: [(0, 1), (1, 0), (2, 4)] }
  var calls = 0
  expect problem.answer_by(each(Way.all), (letter, word) => {
    calls += 1
    has_letter(letter, word)
  }) fails :unknown_rule(2)

  expect calls == 0
}

test "the examples after one that no rule gets right aren't tried" {
  way = each(Way.all)
  var calls = 0
  answer = Problem { examples: [("a", 2.0), ("?", 1.0)] }.answer_by(way, (letter, word) => {
    calls += 1
    has_letter(letter, word)
  })

  expect answer == blaming([0]) and calls == 4
  swapped = Problem { examples: [("?", 1.0), ("a", 2.0)] }
  expect swapped.answer(way) fails Unreadable { text: "?" }
}

test "NaN differs from every outcome, so only a past input that keeps its rule is unchanged" {
  way = each(Way.all)
  nan = 0.0 / 0.0
  problem = Problem {
    rules: [("a", nan), ("b", nan)],
    retired: [0],
    fallback: nan,
    past: ["ab", "a", "b", "z"],
  }

  found = problem.ordering(way)
  expect found.order == [0, 1]
  expect found.changes == [Change { input: 0, old_rule: 0, new_rule: 1 }]
  expect found.orphans == [Orphan { input: 1, old_rule: 0 }]
  expect Problem { ..problem, examples: [("b", nan)] }.answer(way) == blaming([0])
}

test "with no rules, the fallback decides every example, and no precedence can be honored" {
  way = each(Way.all)
  problem = Problem { rules: [], examples: [("a", 1.0)], fallback: 1.0, past: ["a"] }
  found = problem.ordering(way)
  expect found.order.is_empty() and found.moves.is_empty()
  expect found.changes.is_empty() and found.orphans.is_empty()
  expect Problem { ..problem, examples: [("a", 1.0), ("b", 2.0)] }.answer(way) == blaming([1])
  expect Problem { ..problem, precedences: [(0, 0)] }.answer(way) fails :unknown_rule(0)
}
