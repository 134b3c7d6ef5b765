// Why the solver's answer about constraints is also one about examples and precedences. None of
// this is compiled.

part of ruleorder

// These are just the rules before `end` that have this verdict.
spec fn lists_verdicts(rules: [Size], verdict: Verdict, trial: Trial, end: Int) -> Bool {
  every rule: Size {
    rules.has(rule) == (rule < end and trial.verdict(rule) == verdict)
  }
}

spec fn has_verdicts_of(constraint: Constraint, trial: Trial) -> Bool {
  lists_verdicts(constraint.leaders, :right, trial, trial.verdicts.size)
    and lists_verdicts(constraint.followers, :wrong, trial, trial.verdicts.size)
}

spec fn has_a_chance(constraint: Constraint, trial: Trial) -> Bool {
  constraint.leaders.size > 0 or (constraint.followers.size == 0 and trial.fallback_is_right)
}

spec fn stands_for(constraint: Constraint, trial: Trial) -> Bool {
  (every rule in constraint.followers { rule < trial.verdicts.size }) and every order: List<Size> {
    if is_order(order, trial.verdicts.size) {
      constraint.is_met_by(order) == gets_right(order, trial)
    }
  }
}

spec fn is_hopeless(trial: Trial) -> Bool {
  every order: List<Size> {
    if is_order(order, trial.verdicts.size) { not gets_right(order, trial) }
  }
}

spec fn enforces(constraint: Constraint, precedence: Precedence, rule_count: Int) -> Bool {
  constraint.leaders is [leader]
    and constraint.followers is [follower]
    and leader == precedence.earlier
    and follower == precedence.later
    and follower < rule_count
}

// There's a constraint for each trial, and then one for each precedence.
spec fn is_translation(
  constraints: [Constraint],
  rule_count: Int,
  trials: [Trial],
  precedences: [Precedence],
) -> Bool {
  constraints.size == trials.size + precedences.size
    and (every id, trial in trials {
      trial.verdicts.size == rule_count and stands_for(constraints[id], trial)
    })
    and every id, precedence in precedences {
      enforces(constraints[trials.size + id], precedence, rule_count)
    }
}

proof fn verdicts_decide(constraint: Constraint, trial: Trial) {
  require has_verdicts_of(constraint, trial)
  claim if has_a_chance(constraint, trial) {
    stands_for(constraint, trial)
  } else {
    is_hopeless(trial)
  }

  prove every order: List<Size> {
    if is_order(order, trial.verdicts.size) {
      gets_right(order, trial) == (has_a_chance(constraint, trial) and constraint.is_met_by(order))
    }
  } by {
    first_match_decides(constraint, trial, order)
  }
}

proof fn first_match_decides(constraint: Constraint, trial: Trial, order: [Size]) {
  require has_verdicts_of(constraint, trial), is_order(order, trial.verdicts.size)
  claim gets_right(order, trial)
    == (has_a_chance(constraint, trial) and constraint.is_met_by(order))

  if order.find_where(rule => trial.verdict(rule) != :no_match) is none {
    prove every rule: Size { trial.verdict(rule) == :no_match }
  }
}

proof fn solution_carries_over(
  solution: solver.Solution,
  constraints: [Constraint],
  rule_count: Int,
  trials: [Trial],
  precedences: [Precedence],
) {
  require is_translation(constraints, rule_count, trials, precedences),
    solution.is_right(rule_count, constraints)
  claim if solution is :order(order) { works(order, rule_count, trials, precedences) }
  claim if solution is :conflict(ids) {
    is_minimal_contradiction(ids.filter(id => id < trials.size), rule_count, trials, precedences)
  }

  if solution is :conflict(ids) {
    group = ids.filter(id => id < trials.size)
    conflict_carries_over(group, ids, constraints, rule_count, trials, precedences)
    prove every at in 0..group.size {
      can_satisfy(group.without(at), rule_count, trials, precedences)
    } by {
      example_is_needed(at, group, ids, constraints, rule_count, trials, precedences)
    }
  }
}

spec fn is_examples_of(group: [Size], ids: [Size], example_count: Int) -> Bool {
  (every id: Size { group.has(id) == (ids.has(id) and id < example_count) })
    and every at, id in group {
      every earlier in 0..at { group[earlier] < id }
    }
}

proof fn conflict_carries_over(
  group: [Size],
  ids: [Size],
  constraints: [Constraint],
  rule_count: Int,
  trials: [Trial],
  precedences: [Precedence],
) {
  require is_translation(constraints, rule_count, trials, precedences),
    is_examples_of(group, ids, trials.size)
  require not solver.can_meet(ids, constraints.size, rule_count, constraints)
  claim not can_satisfy(group, rule_count, trials, precedences)
}

proof fn example_is_needed(
  at: Int,
  group: [Size],
  ids: [Size],
  constraints: [Constraint],
  rule_count: Int,
  trials: [Trial],
  precedences: [Precedence],
) {
  require is_translation(constraints, rule_count, trials, precedences),
    is_examples_of(group, ids, trials.size)
  require 0 <= at < group.size, solver.needs_each(ids, rule_count, constraints)
  claim can_satisfy(group.without(at), rule_count, trials, precedences)

  if ids.find(group[at]) is some(place) {
    prove every order: List<Size> {
      if is_order(order, rule_count)
          and solver.meets(order, ids[..place], group[at] + 1, constraints) {
        satisfies(order, group.without(at), rule_count, trials, precedences)
      }
    }
  }
}

proof fn working_order_satisfies_all(rule_count: Int, trials: [Trial], precedences: [Precedence]) {
  claim if already_works(rule_count, trials, precedences) {
    can_honor(rule_count, precedences) and every group: List<Size> {
      not is_minimal_contradiction(group, rule_count, trials, precedences)
    }
  }
}

proof fn working_order_carries_over(
  constraints: [Constraint],
  rule_count: Int,
  trials: [Trial],
  precedences: [Precedence],
) {
  require is_translation(constraints, rule_count, trials, precedences)
  claim if already_works(rule_count, trials, precedences) {
    every constraint in constraints { constraint.is_already_met() }
  }

  prove every order: List<Size> {
    if is_unchanged(order) and works(order, rule_count, trials, precedences) {
      every constraint in constraints { constraint.is_already_met() }
    }
  } by {
    prove every id, constraint in constraints { constraint.is_already_met() } by {
      met_by_the_current_order(constraint, order)
    }
  }
}

proof fn met_by_the_current_order(constraint: Constraint, order: [Size]) {
  require is_unchanged(order), constraint.is_met_by(order)
  require every rule in constraint.followers { rule < order.size }
  claim constraint.is_already_met()

  prove every rule in constraint.followers { order[rule] == rule }
}
