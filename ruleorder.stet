// Reorders a first-match list of rules so that every example gets its approved outcome, or finds a
// small group of examples that no order can satisfy.
//
// Rules, examples and precedences are named by their positions in the lists that you pass, from 0.

pub module

import ./solver/constraint { Constraint }
import ./solver/solver

// The first rule whose condition matches an input decides that input's outcome.
pub data Rule<Condition, Outcome> { condition: Condition, outcome: Outcome }

pub data Example<Input, Outcome> { input: Input, approved: Outcome }

pub type Answer<Condition, Outcome> =
  | ordered(Ordering<Condition, Outcome>)
  | contradiction(Contradiction)

pub data Ordering<Condition, Outcome> {
  // The new list.
  rules: List<Rule<Condition, Outcome>>,
  // For each rule in the new list, its position in the old one.
  order: List<Size>,
}

// No order gets all of these examples right. Without any one of them, some order does.
pub data Contradiction { examples: List<Size> }

// Returns an order that gets every example right, or else a contradiction.
//
// `matches` is called once for each rule and example. `fallback` is the outcome of an input that no
// rule matches, if your list has one.
pub fn reorder<Condition: Owned + Copy, Input, Outcome: Owned + Copy + Equal, E>(
  rules: [Rule<Condition, Outcome>],
  examples: [Example<Input, Outcome>],
  matches: fn(Condition, Input) -> Bool fails E,
  fallback: Outcome? = none,
) -> Answer<Condition, Outcome> fails E {
  var constraints = List<Constraint>()
  for id, example in examples {
    constraint = constraint_for(example, rules, matches)
    gets_fallback = constraint.followers.is_empty() and fallback == example.approved
    if constraint.leaders.is_empty() and not gets_fallback {
      return :contradiction(Contradiction { examples: [id] })
    }

    constraints.push(constraint)
  }

  match solver.solve(rules.size, constraints) {
    :order(order) => :ordered(Ordering { rules: order.map(rule => rules[rule]), order })
    :conflict(ids) => :contradiction(Contradiction { examples: ids })
  }
}

fn constraint_for<Condition, Input, Outcome: Equal, E>(
  example: Example<Input, Outcome>,
  rules: [Rule<Condition, Outcome>],
  matches: fn(Condition, Input) -> Bool fails E,
) -> Constraint fails E {
  var leaders = List<Size>(), followers = List<Size>()
  for at, rule in rules {
    if not matches(rule.condition, example.input) { continue }
    if rule.outcome == example.approved { leaders.push(at) } else { followers.push(at) }
  }

  Constraint { leaders, followers }
}
