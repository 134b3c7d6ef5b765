// Why the solver's answer about constraints is also one about examples and precedences. None of
// this is compiled.

part of ruleorder

// These are just the rules before `end` that have this verdict.
spec fn lists_verdicts(rules: [Size], verdict: Verdict, trial: Trial, end: Int) -> Bool {
  every rule: Size {
    rules.has(rule) == (rule < end and trial.verdict(rule) == verdict)
  }
}

spec fn has_verdicts_of(constraint: Constraint, trial: Trial) -> Bool {
  lists_verdicts(constraint.leaders, :right, trial, trial.verdicts.size)
    and lists_verdicts(constraint.followers, :wrong, trial, trial.verdicts.size)
}

spec fn has_a_chance(constraint: Constraint, trial: Trial) -> Bool {
  constraint.leaders.size > 0 or (constraint.followers.size == 0 and trial.fallback_is_right)
}

spec fn stands_for(constraint: Constraint, trial: Trial) -> Bool {
  every order: List<Size> {
    if is_order(order, trial.verdicts.size) {
      constraint.is_met_by(order) == gets_right(order, trial)
    }
  }
}

spec fn is_hopeless(trial: Trial) -> Bool {
  every order: List<Size> {
    if is_order(order, trial.verdicts.size) { not gets_right(order, trial) }
  }
}

spec fn enforces(constraint: Constraint, precedence: Precedence, rule_count: Int) -> Bool {
  constraint.leaders is [leader]
    and constraint.followers is [follower]
    and leader == precedence.earlier
    and follower == precedence.later
    and names_its_rules(precedence, rule_count)
}

// There's a constraint for each trial, and then one for each precedence.
spec fn is_translation(
  constraints: [Constraint],
  rule_count: Int,
  trials: [Trial],
  precedences: [Precedence],
) -> Bool {
  constraints.size == trials.size + precedences.size
    and (every id, trial in trials {
      trial.verdicts.size == rule_count and stands_for(constraints[id], trial)
    })
    and every id, precedence in precedences {
      enforces(constraints[trials.size + id], precedence, rule_count)
    }
}

proof fn verdicts_decide(constraint: Constraint, trial: Trial) {
  require has_verdicts_of(constraint, trial), trial.verdicts.size <= 1 << 48
  claim has_a_chance(constraint, trial) == not has_no_right_rule(trial)
  claim if has_a_chance(constraint, trial) {
    stands_for(constraint, trial)
  } else {
    is_hopeless(trial)
  }
}

proof fn order_carries_over(
  order: [Size],
  constraints: [Constraint],
  rule_count: Int,
  trials: [Trial],
  precedences: [Precedence],
) {
  require is_translation(constraints, rule_count, trials, precedences), order.size <= 1 << 48
  require is_order(order, rule_count), passes_only_held_rules(order, constraints)
  require every constraint in constraints { constraint.is_met_by(order) }
  claim works(order, rule_count, trials, precedences)
  claim is_preferred(order, rule_count, trials, precedences)
  claim if already_works(rule_count, trials, precedences) { is_unchanged(order) }

  prove every other: List<Size> {
    if works(other, rule_count, trials, precedences) { is_preferred_to(order, other) }
  } by {
    each_constraint_decides(other, constraints, rule_count, trials, precedences)
    earliest_rules_are_preferred(order, other, constraints, rule_count)
  }

  prove every other: List<Size> {
    if is_unchanged(other) and works(other, rule_count, trials, precedences) { is_unchanged(order) }
  } by {
    none_is_preferred_to_the_current(order, other, rule_count, rule_count)
  }
}

spec fn is_examples_of(group: [Size], ids: [Size], example_count: Int) -> Bool {
  is_ascending(group) and every id: Size { group.has(id) == (ids.has(id) and id < example_count) }
}

spec fn is_precedences_of(chosen: [Size], ids: [Size], example_count: Int) -> Bool {
  is_ascending(chosen)
    and (every id in chosen {
      any member in ids { member == example_count + id }
    })
    and every member in ids {
      member < example_count or any id in chosen { member == example_count + id }
    }
}

proof fn conflict_carries_over(
  group: [Size],
  ids: [Size],
  constraints: [Constraint],
  rule_count: Int,
  trials: [Trial],
  precedences: [Precedence],
) {
  require is_translation(constraints, rule_count, trials, precedences),
    is_examples_of(group, ids, trials.size)
  require solver.is_minimal_conflict(ids, rule_count, constraints, trials.size)
  claim is_minimal_contradiction(group, rule_count, trials, precedences)

  prove every order: List<Size> {
    if satisfies(order, group, rule_count, trials, precedences) {
      solver.meets(order, ids, constraints.size, constraints)
    }
  } by {
    each_constraint_decides(order, constraints, rule_count, trials, precedences)
  }

  prove every at in 0..group.size {
    can_satisfy(group.without(at), rule_count, trials, precedences)
  } by {
    example_is_needed(at, group, ids, constraints, rule_count, trials, precedences)
  }
}

proof fn example_is_needed(
  at: Int,
  group: [Size],
  ids: [Size],
  constraints: [Constraint],
  rule_count: Int,
  trials: [Trial],
  precedences: [Precedence],
) {
  require is_translation(constraints, rule_count, trials, precedences),
    is_examples_of(group, ids, trials.size)
  require 0 <= at < group.size, solver.needs_each(ids, rule_count, constraints, trials.size)
  claim can_satisfy(group.without(at), rule_count, trials, precedences)

  if ids.find(group[at]) is some(place) {
    prove every order: List<Size> {
      if is_order(order, rule_count)
          and solver.meets(order, ids.without(place), trials.size, constraints) {
        satisfies(order, group.without(at), rule_count, trials, precedences)
      }
    }
  }
}

proof fn each_constraint_decides(
  order: [Size],
  constraints: [Constraint],
  rule_count: Int,
  trials: [Trial],
  precedences: [Precedence],
) {
  require is_translation(constraints, rule_count, trials, precedences), is_order(order, rule_count)
  require order.size <= 1 << 48
  claim every id, constraint in constraints {
    constraint.is_met_by(order)
      == if id < trials.size {
        gets_right(order, trials[id])
      } else {
        honors(order, precedences[id - trials.size])
      }
  }
}

proof fn blame_carries_over(
  blamed: [Size],
  group: [Size],
  ids: [Size],
  constraints: [Constraint],
  rule_count: Int,
  trials: [Trial],
  precedences: [Precedence],
) {
  require is_translation(constraints, rule_count, trials, precedences)
  require is_examples_of(group, ids, trials.size), is_precedences_of(blamed, ids, trials.size)
  require solver.is_minimal_conflict(ids, rule_count, constraints, trials.size)
  claim are_to_blame(blamed, group, rule_count, trials, precedences)

  prove every order: List<Size> {
    if satisfies_under(order, group, blamed, rule_count, trials, precedences) {
      solver.meets(order, ids, constraints.size, constraints)
    }
  } by {
    each_constraint_decides(order, constraints, rule_count, trials, precedences)
  }

  prove every at in 0..blamed.size {
    can_satisfy_under(group, blamed.without(at), rule_count, trials, precedences)
  } by {
    precedence_is_needed(at, blamed, group, ids, constraints, rule_count, trials, precedences)
  }
}

proof fn precedence_is_needed(
  at: Int,
  blamed: [Size],
  group: [Size],
  ids: [Size],
  constraints: [Constraint],
  rule_count: Int,
  trials: [Trial],
  precedences: [Precedence],
) {
  require is_translation(constraints, rule_count, trials, precedences)
  require is_examples_of(group, ids, trials.size), is_precedences_of(blamed, ids, trials.size)
  require 0 <= at < blamed.size,
    solver.is_minimal_conflict(ids, rule_count, constraints, trials.size)
  claim can_satisfy_under(group, blamed.without(at), rule_count, trials, precedences)

  if ids.find_where(member => member == trials.size + blamed[at]) is some(place) {
    prove every order: List<Size> {
      if is_order(order, rule_count)
          and solver.meets(order, ids.without(place), ids[place] + 1, constraints) {
        satisfies_under(order, group, blamed.without(at), rule_count, trials, precedences)
      }
    } by {
      each_constraint_decides(order, constraints, rule_count, trials, precedences)
      prove every member in ids { member == ids[place] or constraints[member].is_met_by(order) }
    }
  }
}

// An earlier rule would have been held back at that position, in the other order too.
proof fn earliest_rules_are_preferred(
  order: [Size],
  other: [Size],
  constraints: [Constraint],
  rule_count: Int,
) {
  require is_order(order, rule_count), passes_only_held_rules(order, constraints)
  require is_order(other, rule_count),
    every constraint in constraints { constraint.is_met_by(other) }
  claim is_preferred_to(order, other)

  has_no_repeat(other, rule_count)
}

proof fn none_is_preferred_to_the_current(
  order: [Size],
  current: [Size],
  rule_count: Int,
  end: Int,
) {
  require is_order(order, rule_count), is_unchanged(current), is_preferred_to(order, current)
  require 0 <= end <= rule_count
  claim every at in 0..end { order[at] == at }

  if end > 0 {
    none_is_preferred_to_the_current(order, current, rule_count, end - 1)
    has_no_repeat(order, rule_count)
    prove order[order[end - 1]] == order[end - 1]
  }
}

spec fn is_held_by(id: Int, rule: Size, order: [Size], constraints: [Constraint]) -> Bool {
  0 <= id < constraints.size and constraints[id].holds_back(rule, order, first_turn_of(rule, order))
}

spec fn is_move_for(move: Move, shift: Shift, example_count: Int) -> Bool {
  move.from == shift.rule
    and move.to == shift.position
    and if is_ascending(shift.reasons) {
      is_examples_of(move.examples, shift.reasons, example_count)
        and is_precedences_of(move.precedences, shift.reasons, example_count)
    }
}

spec fn names_its_holds(
  move: Move,
  order: [Size],
  constraints: [Constraint],
  example_count: Int,
) -> Bool {
  is_ascending(move.examples)
    and is_ascending(move.precedences)
    and (every id: Size {
      move.examples.has(id)
        == (id < example_count and is_held_by(id, move.from, order, constraints))
    })
    and every id: Size {
      move.precedences.has(id) == is_held_by(example_count + id, move.from, order, constraints)
    }
}

proof fn holds_carry_over(
  move: Move,
  delay: Shift,
  order: [Size],
  constraints: [Constraint],
  example_count: Size,
) {
  require move.from == delay.rule,
    lists_holds(delay, order, constraints, constraints.size),
    constraints.size <= 1 << 48
  require is_examples_of(move.examples, delay.reasons, example_count)
  require is_precedences_of(move.precedences, delay.reasons, example_count)
  claim names_its_holds(move, order, constraints, example_count)
}

proof fn moves_carry_over(
  moves: [Move],
  delays: [Shift],
  order: [Size],
  constraints: [Constraint],
  trials: [Trial],
  precedences: [Precedence],
) {
  require is_translation(constraints, order.size, trials, precedences),
    order.size <= 1 << 48,
    constraints.size <= 1 << 48
  require is_order(order, order.size), passes_only_held_rules(order, constraints)
  require every constraint in constraints { constraint.is_met_by(order) }
  require are_delays_of(delays, order, constraints), moves.size == delays.size
  require every at, move in moves { is_move_for(move, delays[at], trials.size) }
  claim are_moves_of(moves, order, trials, precedences)
  claim if is_unchanged(order) { moves.size == 0 }

  prove every at, move in moves {
    is_explained(move, put_back(order, move.to), trials, precedences)
  } by {
    holds_carry_over(move, delays[at], order, constraints, Size(trials.size))
    holds_explain(move, order, constraints, trials, precedences)
  }
}

proof fn holds_explain(
  move: Move,
  order: [Size],
  constraints: [Constraint],
  trials: [Trial],
  precedences: [Precedence],
) {
  require is_translation(constraints, order.size, trials, precedences),
    order.size <= 1 << 48,
    constraints.size <= 1 << 48
  require is_order(order, order.size), passes_only_held_rules(order, constraints)
  require every constraint in constraints { constraint.is_met_by(order) }
  require first_passer(order, move.to) is not none, order[move.to] == move.from
  require names_its_holds(move, order, constraints, trials.size)
  claim is_explained(move, put_back(order, move.to), trials, precedences)

  undone = put_back(order, move.to)
  each_constraint_decides(undone, constraints, order.size, trials, precedences)

  // Undoing the move breaks just the constraints that held its rule back.
  prove every id, constraint in constraints {
    constraint.is_met_by(undone) == not is_held_by(id, move.from, order, constraints)
  }

  // And one did, or the placer wouldn't have passed it.
  passer_took_its_turn(order, move.to)
  turn = first_turn_of(move.from, order)
  if constraints.find_where(constraint => constraint.holds_back(move.from, order, turn))
      is some(id) {
    prove if id < trials.size {
      move.examples.has(id)
    } else {
      move.precedences.has(Size(id - trials.size))
    }
  }
}

proof fn passer_took_its_turn(order: [Size], position: Int) {
  require is_order(order, order.size), 0 <= position < order.size
  claim first_turn_of(order[position], order) == (first_passer(order, position) else position)

  has_no_repeat(order, order.size)
}
