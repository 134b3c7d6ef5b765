// Why the raiser's answer about constraints is also one about examples and precedences. None of
// this is compiled.

part of ruleorder

proof fn raising_carries_over(
  order: [Size],
  constraints: [Constraint],
  rule_count: Int,
  trials: [Trial],
  precedences: [Precedence],
) {
  require is_translation(constraints, rule_count, trials, precedences), order.size <= max_list_size
  require is_solution(order, rule_count, constraints), keeps_latest_lowest(order, constraints)
  claim works(order, rule_count, trials, precedences)
  claim is_preferred_from_bottom(order, rule_count, trials, precedences)
  claim if already_works(rule_count, trials, precedences) { is_unchanged(order) }

  each_constraint_decides(order, constraints, rule_count, trials, precedences)

  prove every other: List<Size> {
    if is_unchanged(other) and works(other, rule_count, trials, precedences) { is_unchanged(order) }
  } by {
    current_is_closest_from_bottom(order, other, rule_count, 0)
  }
}

proof fn current_is_closest_from_bottom(
  order: [Size],
  current: [Size],
  rule_count: Int,
  start: Int,
) {
  require is_order(order, rule_count),
    is_unchanged(current),
    is_preferred_from_bottom_to(order, current)
  require 0 <= start <= rule_count
  claim every at in start..rule_count { order[at] == at }
  decreases rule_count - start

  if start < rule_count {
    current_is_closest_from_bottom(order, current, rule_count, start + 1)
    has_no_repeat(order, rule_count)
    prove order[order[start]] == order[start]
  }
}

spec fn is_needed_by(id: Int, rule: Size, order: [Size], constraints: [Constraint]) -> Bool {
  0 <= id < constraints.size and needs(constraints[id], rule, order, last_turn_of(rule, order))
}

spec fn names_its_needs(
  move: Move,
  order: [Size],
  constraints: [Constraint],
  example_count: Int,
) -> Bool {
  is_ascending(move.examples)
    and is_ascending(move.precedences)
    and (every id: Size {
      move.examples.has(id)
        == (id < example_count and is_needed_by(id, move.from, order, constraints))
    })
    and every id: Size {
      move.precedences.has(id) == is_needed_by(example_count + id, move.from, order, constraints)
    }
}

proof fn needs_carry_over(
  move: Move,
  rise: Shift,
  order: [Size],
  constraints: [Constraint],
  example_count: Size,
) {
  require move.from == rise.rule,
    lists_needs(rise, order, constraints, constraints.size),
    constraints.size <= max_list_size
  require is_examples_of(move.examples, rise.reasons, example_count)
  require is_precedences_of(move.precedences, rise.reasons, example_count)
  claim names_its_needs(move, order, constraints, example_count)
}

proof fn rises_carry_over(
  moves: [Move],
  rises: [Shift],
  order: [Size],
  constraints: [Constraint],
  trials: [Trial],
  precedences: [Precedence],
) {
  require is_translation(constraints, order.size, trials, precedences),
    order.size <= max_list_size,
    constraints.size <= max_list_size
  require is_solution(order, order.size, constraints), keeps_latest_lowest(order, constraints)
  require are_rises_of(rises, order, constraints), moves.size == rises.size
  require every at, move in moves { is_move_for(move, rises[at], trials.size) }
  claim are_raised_moves_of(moves, order, trials, precedences)
  claim if is_unchanged(order) { moves.size == 0 }

  prove every position, rule in order {
    last_turn_of(rule, order) == (last_passed(order, position) else position)
  } by {
    passed_took_its_turn(order, position)
  }

  prove every at, move in moves {
    is_explained(move, put_behind(order, move.to), trials, precedences)
  } by {
    needs_carry_over(move, rises[at], order, constraints, Size(trials.size))
    needs_explain(move, order, constraints, trials, precedences)
  }
}

proof fn needs_explain(
  move: Move,
  order: [Size],
  constraints: [Constraint],
  trials: [Trial],
  precedences: [Precedence],
) {
  require is_translation(constraints, order.size, trials, precedences),
    order.size <= max_list_size,
    constraints.size <= max_list_size
  require is_solution(order, order.size, constraints), keeps_latest_lowest(order, constraints)
  require last_passed(order, move.to) is not none, order[move.to] == move.from
  require names_its_needs(move, order, constraints, trials.size)
  claim is_explained(move, put_behind(order, move.to), trials, precedences)

  undone = put_behind(order, move.to)
  turn = last_turn_of(move.from, order)
  passed_took_its_turn(order, move.to)
  each_constraint_decides(undone, constraints, order.size, trials, precedences)

  // Undoing the move breaks just the constraints that needed its rule.
  prove every id, constraint in constraints {
    constraint.is_met_by(undone) == not is_needed_by(id, move.from, order, constraints)
  } by {
    sinking_breaks_what_needs_it(constraint, undone, order, move.to, turn)
  }

  // And it breaks one, or that order would be closer from the bottom up.
  prove not is_later_from(0, order, undone)
  if constraints.find_where(constraint => not constraint.is_met_by(undone)) is some(id) {
    prove if id < trials.size {
      move.examples.has(id)
    } else {
      move.precedences.has(Size(id - trials.size))
    }
  }
}

// The rule at `from` has gone down to `to`, and the rules between have each gone up one.
spec fn is_sunk(sunk: [Size], order: [Size], from: Int, to: Int) -> Bool {
  0 <= from < to < order.size
    and sunk.size == order.size
    and sunk[to] == order[from]
    and (every at, rule in sunk {
      at == to or rule == order[if from <= at < to { at + 1 } else { at }]
    })
    and every at, rule in order {
      at == from or rule == sunk[if from < at <= to { at - 1 } else { at }]
    }
}

proof fn sinking_breaks_what_needs_it(
  constraint: Constraint,
  sunk: [Size],
  order: [Size],
  from: Int,
  to: Int,
) {
  require is_sunk(sunk, order, from, to), is_order(order, order.size), constraint.is_met_by(order)
  claim constraint.is_met_by(sunk) == not needs(constraint, order[from], order, to)

  has_no_repeat(order, order.size)
}

proof fn passed_took_its_turn(order: [Size], position: Int) {
  require is_order(order, order.size), 0 <= position < order.size
  claim last_turn_of(order[position], order) == (last_passed(order, position) else position)

  has_no_repeat(order, order.size)
}
