// Why the solver's conflict is a contradiction with nothing to spare. None of this is compiled.

part of ruleorder

proof fn contradiction_carries_over(
  found: Contradiction,
  ids: [Size],
  constraints: [Constraint],
  rule_count: Int,
  trials: [Trial],
  precedences: [Precedence],
) {
  require is_translation(constraints, rule_count, trials, precedences)
  require is_examples_of(found.examples, ids, trials.size)
  require is_precedences_of(found.precedences, ids, trials.size)
  require solver.is_minimal_conflict(ids, rule_count, constraints, trials.size)
  claim is_minimal_contradiction(found.examples, rule_count, trials, precedences)
  claim are_to_blame(found.precedences, found.examples, rule_count, trials, precedences)

  group = found.examples
  group_carries_over(group, ids, constraints, rule_count, trials, precedences)
  blame_carries_over(found.precedences, group, ids, constraints, rule_count, trials, precedences)
}

proof fn group_carries_over(
  group: [Size],
  ids: [Size],
  constraints: [Constraint],
  rule_count: Int,
  trials: [Trial],
  precedences: [Precedence],
) {
  require is_translation(constraints, rule_count, trials, precedences),
    is_examples_of(group, ids, trials.size)
  require solver.is_minimal_conflict(ids, rule_count, constraints, trials.size)
  claim is_minimal_contradiction(group, rule_count, trials, precedences)

  prove every order: List<Size> {
    if satisfies(order, group, rule_count, trials, precedences) {
      solver.meets(order, ids, constraints.size, constraints)
    }
  } by {
    each_constraint_decides(order, constraints, rule_count, trials, precedences)
  }

  prove every at in 0..group.size {
    can_satisfy(group.without(at), rule_count, trials, precedences)
  } by {
    example_is_needed(at, group, ids, constraints, rule_count, trials, precedences)
  }
}

proof fn example_is_needed(
  at: Int,
  group: [Size],
  ids: [Size],
  constraints: [Constraint],
  rule_count: Int,
  trials: [Trial],
  precedences: [Precedence],
) {
  require is_translation(constraints, rule_count, trials, precedences),
    is_examples_of(group, ids, trials.size)
  require 0 <= at < group.size, solver.needs_each(ids, rule_count, constraints, trials.size)
  claim can_satisfy(group.without(at), rule_count, trials, precedences)

  if ids.find(group[at]) is some(place) {
    prove every order: List<Size> {
      if is_order(order, rule_count)
          and solver.meets(order, ids.without(place), trials.size, constraints) {
        satisfies(order, group.without(at), rule_count, trials, precedences)
      }
    }
  }
}

proof fn blame_carries_over(
  blamed: [Size],
  group: [Size],
  ids: [Size],
  constraints: [Constraint],
  rule_count: Int,
  trials: [Trial],
  precedences: [Precedence],
) {
  require is_translation(constraints, rule_count, trials, precedences)
  require is_examples_of(group, ids, trials.size), is_precedences_of(blamed, ids, trials.size)
  require solver.is_minimal_conflict(ids, rule_count, constraints, trials.size)
  claim are_to_blame(blamed, group, rule_count, trials, precedences)

  prove every order: List<Size> {
    if satisfies_under(order, group, blamed, rule_count, trials, precedences) {
      solver.meets(order, ids, constraints.size, constraints)
    }
  } by {
    each_constraint_decides(order, constraints, rule_count, trials, precedences)
  }

  prove every at in 0..blamed.size {
    can_satisfy_under(group, blamed.without(at), rule_count, trials, precedences)
  } by {
    precedence_is_needed(at, blamed, group, ids, constraints, rule_count, trials, precedences)
  }
}

proof fn precedence_is_needed(
  at: Int,
  blamed: [Size],
  group: [Size],
  ids: [Size],
  constraints: [Constraint],
  rule_count: Int,
  trials: [Trial],
  precedences: [Precedence],
) {
  require is_translation(constraints, rule_count, trials, precedences)
  require is_examples_of(group, ids, trials.size), is_precedences_of(blamed, ids, trials.size)
  require 0 <= at < blamed.size,
    solver.is_minimal_conflict(ids, rule_count, constraints, trials.size)
  claim can_satisfy_under(group, blamed.without(at), rule_count, trials, precedences)

  if ids.find_where(member => member == trials.size + blamed[at]) is some(place) {
    prove every order: List<Size> {
      if is_order(order, rule_count)
          and solver.meets(order, ids.without(place), ids[place] + 1, constraints) {
        satisfies_under(order, group, blamed.without(at), rule_count, trials, precedences)
      }
    } by {
      each_constraint_decides(order, constraints, rule_count, trials, precedences)
      prove every member in ids { member == ids[place] or constraints[member].is_met_by(order) }
    }
  }
}
