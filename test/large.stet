// Runs large inputs through a built program, checks each answer, and prints how long it took.

import ruleorder { Answer, Example, Move, Precedence, Rule, reorder }
import ./support/timing { Problem, timed }

// A rule's condition is its own position, and an input matches the rules from `low` to `high`, or
// only those two.
data Span { low: Int, high: Int, is_filled: Bool = false }

fn matches(rule: Int, span: Span) -> Bool {
  if span.is_filled { span.low <= rule <= span.high } else { rule == span.low or rule == span.high }
}

// Each rule has an outcome of its own.
fn check(
  name: Str,
  rule_count: Size,
  examples: [Example<Span, Int>],
  precedences: [Precedence],
  is_right: fn(Answer<Int, Int>) -> Bool,
) {
  rules = List.filled_by(rule_count, at => Rule<Int, Int> { condition: at, outcome: at })
  answer = timed(name, none, () => reorder(rules, examples, precedences, matches))
  if not is_right(answer) { fail Problem.wrong_answer }
}

// An example that needs the next rule to come before this one.
fn next_wins(rule: Int) -> Example<Span, Int> {
  Example { input: Span { low: rule, high: rule + 1 }, approved: rule + 1 }
}

// Every rule but the last is passed by the last, and is moved for the examples that it would win
// from a later rule.
fn is_reversal(answer: Answer<Int, Int>, rule_count: Size, examples: [Example<Span, Int>]) -> Bool {
  var moves = List.filled_by(rule_count - 1, from => Move {
    from,
    to: rule_count - 1 - from,
    examples: [],
    precedences: [],
  })

  for id, example in examples {
    for rule in example.input.low..example.input.high { moves[rule].examples.push(id) }
  }

  answer is :ordered(found)
    and found.order == List.filled_by(rule_count, at => Size(rule_count - 1 - at))
    and found.moves == moves
}

fn blames(answer: Answer<Int, Int>, examples: [Size], precedences: [Size]) -> Bool {
  answer is :contradiction(found)
    and found.examples == examples
    and found.precedences == precedences
}

fn first_ids(count: Size) -> List<Size> { List.filled_by(count, id => Size(id)) }

fn main() {
  var sparse = List.filled_by(100_000, id => next_wins(id % 9_999))
  check(
    "10,000 rules reversed by 100,000 examples",
    10_000,
    sparse,
    [],
    answer => is_reversal(answer, 10_000, sparse),
  )

  sparse.push(Example { input: Span { low: 5_000, high: 5_001 }, approved: 5_000 })
  check("the same, with one bad example", 10_000, sparse, [], answer => {
    answer is :contradiction(found)
      and found.precedences.is_empty()
      and found.examples is [other, 100_000]
      and sparse[other] == next_wins(5_000)
  })

  dense = List.filled_by(20_000, id => Example<Span, Int> {
    input: Span { low: 0, high: id % 1_000, is_filled: true },
    approved: id % 1_000,
  })

  check("10 million matches", 1_000, dense, [], answer => is_reversal(answer, 1_000, dense))

  first_wins = Example { input: Span { low: 0, high: 999 }, approved: 0 }
  circle = List.filled_by(999, rule => next_wins(rule)) + [first_wins]
  check(
    "a contradiction of 1,000 examples",
    1_000,
    circle,
    [],
    answer => blames(answer, first_ids(1_000), []),
  )

  bystanders = List.filled(10_000, Example {
    input: Span { low: 1_000, high: 1_999, is_filled: true },
    approved: 1_000,
  })

  check(
    "the same, among 10 million other matches",
    2_000,
    circle + bystanders,
    [],
    answer => blames(answer, first_ids(1_000), []),
  )

  chain = List.filled_by(999, rule => Precedence { earlier: rule + 1, later: rule })
  check(
    "an example against 999 precedences",
    1_000,
    [first_wins],
    chain,
    answer => blames(answer, [0], first_ids(999)),
  )
}
