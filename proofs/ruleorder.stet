// Why the solver's answer about constraints is also one about examples and precedences. None of
// this is compiled.

part of ruleorder

// These are just the rules before `end` that have this verdict.
spec fn lists_verdicts(rules: [Size], verdict: Verdict, trial: Trial, end: Int) -> Bool {
  every rule: Size {
    rules.has(rule) == (rule < end and trial.verdict(rule) == verdict)
  }
}

spec fn has_verdicts_of(constraint: Constraint, trial: Trial) -> Bool {
  lists_verdicts(constraint.leaders, :right, trial, trial.verdicts.size)
    and lists_verdicts(constraint.followers, :wrong, trial, trial.verdicts.size)
}

spec fn has_a_chance(constraint: Constraint, trial: Trial) -> Bool {
  constraint.leaders.size > 0 or (constraint.followers.size == 0 and trial.fallback_is_right)
}

spec fn stands_for(constraint: Constraint, trial: Trial) -> Bool {
  every order: List<Size> {
    if is_order(order, trial.verdicts.size) {
      constraint.is_met_by(order) == gets_right(order, trial)
    }
  }
}

spec fn is_hopeless(trial: Trial) -> Bool {
  every order: List<Size> {
    if is_order(order, trial.verdicts.size) { not gets_right(order, trial) }
  }
}

spec fn enforces(constraint: Constraint, precedence: Precedence, rule_count: Int) -> Bool {
  constraint.leaders is [leader]
    and constraint.followers is [follower]
    and leader == precedence.earlier
    and follower == precedence.later
    and follower < rule_count
}

// There's a constraint for each trial, and then one for each precedence.
spec fn is_translation(
  constraints: [Constraint],
  rule_count: Int,
  trials: [Trial],
  precedences: [Precedence],
) -> Bool {
  constraints.size == trials.size + precedences.size
    and (every id, trial in trials {
      trial.verdicts.size == rule_count and stands_for(constraints[id], trial)
    })
    and every id, precedence in precedences {
      enforces(constraints[trials.size + id], precedence, rule_count)
    }
}

proof fn verdicts_decide(constraint: Constraint, trial: Trial) {
  require has_verdicts_of(constraint, trial)
  claim if has_a_chance(constraint, trial) {
    stands_for(constraint, trial)
  } else {
    is_hopeless(trial)
  }

  prove every order: List<Size> {
    if is_order(order, trial.verdicts.size) {
      gets_right(order, trial) == (has_a_chance(constraint, trial) and constraint.is_met_by(order))
    }
  } by {
    first_match_decides(constraint, trial, order)
  }
}

proof fn first_match_decides(constraint: Constraint, trial: Trial, order: [Size]) {
  require has_verdicts_of(constraint, trial), is_order(order, trial.verdicts.size)
  claim gets_right(order, trial)
    == (has_a_chance(constraint, trial) and constraint.is_met_by(order))

  if order.find_where(rule => trial.verdict(rule) != :no_match) is some(first) {
    prove every at in 0..first {
      not constraint.leaders.has(order[at]) and not constraint.followers.has(order[at])
    }

    prove constraint.leaders.has(order[first]) != constraint.followers.has(order[first])
    prove constraint.is_met_by(order) == constraint.leaders.has(order[first])
  } else {
    prove every rule: Size { trial.verdict(rule) == :no_match }
    prove if constraint.leaders.size > 0 { constraint.leaders.has(constraint.leaders[0]) }
    prove if constraint.followers.size > 0 { constraint.followers.has(constraint.followers[0]) }
  }
}

proof fn solution_carries_over(
  solution: solver.Solution,
  constraints: [Constraint],
  rule_count: Int,
  trials: [Trial],
  precedences: [Precedence],
) {
  require is_translation(constraints, rule_count, trials, precedences)
  require if solution is :order(order) {
    is_order(order, rule_count) and every constraint in constraints { constraint.is_met_by(order) }
  }

  claim if solution is :order(order) { works(order, rule_count, trials, precedences) }
}
