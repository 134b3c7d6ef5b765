// Builds the ordering that was asked for, once the solver has shown that some order works.

part of ruleorder

// The caller's examples, precedences and past inputs, once `matches` has been called on them.
data Problem {
  constraints: [Constraint],
  example_count: Size,
  // For each past input, the rules that match it.
  matched: [List<Size>],
}

// It leaves out the orphans, which don't depend on the order.
fn Problem.ordering<Condition: Copy, Outcome: Copy + Equal>(
  self,
  way: Way,
  take lowered_order: List<Size>,
  rules: [Rule<Condition, Outcome>],
) -> Ordering<Condition, Outcome> {
  from rules

  proved require every constraint in @constraints { constraint.fits(rules.size) }
  proved require is_solution(lowered_order, rules.size, @constraints)
  proved require passes_only_held_rules(lowered_order, @constraints)

  // Claims can't prove the guards of generic code for a user's types, but a plain `require` can.
  require lowered_order.size == rules.size and lowered_order.all(rule => rule < rules.size)
  require @matched.all(matching => matching.all(rule => rule < rules.size))
  claim @is_answered_by(result, rules)
  claim if way != :gentler { (result.way == :raised) == (way == :raise) }
  claim if way == :gentler { @has_no_gentler_answer_than(result, rules) }

  match way {
    :lower => @explain(:lowered, lowered_order, rules)
    :raise => @explain(:raised, raise(rules.size, @constraints), rules)
    :gentler => {
      lowered = @explain(:lowered, lowered_order, rules)
      raised = @explain(:raised, raise(rules.size, @constraints), rules)
      if disturbance(raised) < disturbance(lowered) { raised } else { lowered }
    }
  }
}

// Adds the moves and the changes to an order that was made in this direction.
fn Problem.explain<Condition: Copy, Outcome: Copy + Equal>(
  self,
  direction: Direction,
  take order: List<Size>,
  rules: [Rule<Condition, Outcome>],
) -> Ordering<Condition, Outcome> {
  from rules

  proved require every constraint in @constraints { constraint.fits(rules.size) }
  proved require @is_solved_by(direction, order, rules.size)
  require order.size == rules.size and order.all(rule => rule < rules.size)
  require @matched.all(matching => matching.all(rule => rule < rules.size))
  claim result.way == direction and result.order == old order and @is_answered_by(result, rules)

  shifts = match direction {
    :lowered => find_delays(order, @constraints)
    :raised => find_rises(order, @constraints)
  }

  moves = shifts.map(shift => move_for(shift, @example_count))
  changes = find_changes(order, rules, @matched)
  Ordering { rules: order.map(rule => rules[rule]), order, moves, changes, way: direction }
}

// The gentler order is the one for which this is less. Every order has the same orphans, so
// counting them would make no difference.
fn disturbance<Condition, Outcome>(found: Ordering<Condition, Outcome>) -> (Size, Size) {
  (found.changes.size, found.moves.size)
}
