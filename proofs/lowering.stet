// Why the placer's answer about constraints is also one about examples and precedences. None of
// this is compiled.

part of ruleorder

proof fn lowering_carries_over(
  order: [Size],
  constraints: [Constraint],
  rule_count: Int,
  trials: [Trial],
  precedences: [Precedence],
) {
  require is_translation(constraints, rule_count, trials, precedences), order.size <= max_list_size
  require is_order(order, rule_count), passes_only_held_rules(order, constraints)
  require every constraint in constraints { constraint.is_met_by(order) }
  claim works(order, rule_count, trials, precedences)
  claim is_preferred_from_top(order, rule_count, trials, precedences)
  claim if already_works(rule_count, trials, precedences) { is_unchanged(order) }

  prove every other: List<Size> {
    if works(other, rule_count, trials, precedences) { is_preferred_from_top_to(order, other) }
  } by {
    each_constraint_decides(other, constraints, rule_count, trials, precedences)
    earliest_rules_are_preferred(order, other, constraints, rule_count)
  }

  prove every other: List<Size> {
    if is_unchanged(other) and works(other, rule_count, trials, precedences) { is_unchanged(order) }
  } by {
    current_is_closest_from_top(order, other, rule_count, rule_count)
  }
}

// An earlier rule would have been held back at that position, in the other order too.
proof fn earliest_rules_are_preferred(
  order: [Size],
  other: [Size],
  constraints: [Constraint],
  rule_count: Int,
) {
  require is_order(order, rule_count), passes_only_held_rules(order, constraints)
  require is_order(other, rule_count),
    every constraint in constraints { constraint.is_met_by(other) }
  claim is_preferred_from_top_to(order, other)

  has_no_repeat(other, rule_count)
}

proof fn current_is_closest_from_top(order: [Size], current: [Size], rule_count: Int, end: Int) {
  require is_order(order, rule_count),
    is_unchanged(current),
    is_preferred_from_top_to(order, current)
  require 0 <= end <= rule_count
  claim every at in 0..end { order[at] == at }

  if end > 0 {
    current_is_closest_from_top(order, current, rule_count, end - 1)
    has_no_repeat(order, rule_count)
    prove order[order[end - 1]] == order[end - 1]
  }
}

spec fn is_held_by(id: Int, rule: Size, order: [Size], constraints: [Constraint]) -> Bool {
  0 <= id < constraints.size and constraints[id].holds_back(rule, order, first_turn_of(rule, order))
}

spec fn names_its_holds(
  move: Move,
  order: [Size],
  constraints: [Constraint],
  example_count: Int,
) -> Bool {
  is_ascending(move.examples)
    and is_ascending(move.precedences)
    and (every id: Size {
      move.examples.has(id)
        == (id < example_count and is_held_by(id, move.from, order, constraints))
    })
    and every id: Size {
      move.precedences.has(id) == is_held_by(example_count + id, move.from, order, constraints)
    }
}

proof fn holds_carry_over(
  move: Move,
  delay: Shift,
  order: [Size],
  constraints: [Constraint],
  example_count: Size,
) {
  require move.from == delay.rule,
    lists_holds(delay, order, constraints, constraints.size),
    constraints.size <= max_list_size
  require is_examples_of(move.examples, delay.reasons, example_count)
  require is_precedences_of(move.precedences, delay.reasons, example_count)
  claim names_its_holds(move, order, constraints, example_count)
}

proof fn delays_carry_over(
  moves: [Move],
  delays: [Shift],
  order: [Size],
  constraints: [Constraint],
  trials: [Trial],
  precedences: [Precedence],
) {
  require is_translation(constraints, order.size, trials, precedences),
    order.size <= max_list_size,
    constraints.size <= max_list_size
  require is_order(order, order.size), passes_only_held_rules(order, constraints)
  require every constraint in constraints { constraint.is_met_by(order) }
  require are_delays_of(delays, order, constraints), moves.size == delays.size
  require every at, move in moves { is_move_for(move, delays[at], trials.size) }
  claim are_lowered_moves_of(moves, order, trials, precedences)
  claim if is_unchanged(order) { moves.size == 0 }

  prove every at, move in moves {
    is_explained(move, put_ahead(order, move.to), trials, precedences)
  } by {
    holds_carry_over(move, delays[at], order, constraints, Size(trials.size))
    holds_explain(move, order, constraints, trials, precedences)
  }
}

proof fn holds_explain(
  move: Move,
  order: [Size],
  constraints: [Constraint],
  trials: [Trial],
  precedences: [Precedence],
) {
  require is_translation(constraints, order.size, trials, precedences),
    order.size <= max_list_size,
    constraints.size <= max_list_size
  require is_order(order, order.size), passes_only_held_rules(order, constraints)
  require every constraint in constraints { constraint.is_met_by(order) }
  require first_passer(order, move.to) is not none, order[move.to] == move.from
  require names_its_holds(move, order, constraints, trials.size)
  claim is_explained(move, put_ahead(order, move.to), trials, precedences)

  undone = put_ahead(order, move.to)
  each_constraint_decides(undone, constraints, order.size, trials, precedences)

  // Undoing the move breaks just the constraints that held its rule back.
  prove every id, constraint in constraints {
    constraint.is_met_by(undone) == not is_held_by(id, move.from, order, constraints)
  }

  // And one did, or the placer wouldn't have passed it.
  passer_took_its_turn(order, move.to)
  turn = first_turn_of(move.from, order)
  if constraints.find_where(constraint => constraint.holds_back(move.from, order, turn))
      is some(id) {
    prove if id < trials.size {
      move.examples.has(id)
    } else {
      move.precedences.has(Size(id - trials.size))
    }
  }
}

proof fn passer_took_its_turn(order: [Size], position: Int) {
  require is_order(order, order.size), 0 <= position < order.size
  claim first_turn_of(order[position], order) == (first_passer(order, position) else position)

  has_no_repeat(order, order.size)
}
