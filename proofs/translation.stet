// Why an order meets a constraint just when it satisfies the example or precedence behind it. None
// of this is compiled.

part of ruleorder

// These are just the rules before `end` that have this verdict.
spec fn lists_verdicts(rules: [Size], verdict: Verdict, trial: Trial, end: Int) -> Bool {
  every rule: Size {
    rules.has(rule) == (rule < end and trial.verdict(rule) == verdict)
  }
}

spec fn has_verdicts_of(constraint: Constraint, trial: Trial) -> Bool {
  lists_verdicts(constraint.leaders, :right, trial, trial.verdicts.size)
    and lists_verdicts(constraint.followers, :wrong, trial, trial.verdicts.size)
}

spec fn has_a_chance(constraint: Constraint, trial: Trial) -> Bool {
  constraint.leaders.size > 0 or (constraint.followers.size == 0 and trial.fallback_is_right)
}

spec fn stands_for(constraint: Constraint, trial: Trial) -> Bool {
  every order: List<Size> {
    if is_order(order, trial.verdicts.size) {
      constraint.is_met_by(order) == gets_right(order, trial)
    }
  }
}

spec fn is_hopeless(trial: Trial) -> Bool {
  every order: List<Size> {
    if is_order(order, trial.verdicts.size) { not gets_right(order, trial) }
  }
}

spec fn enforces(constraint: Constraint, precedence: Precedence, rule_count: Int) -> Bool {
  constraint.leaders is [leader]
    and constraint.followers is [follower]
    and leader == precedence.earlier
    and follower == precedence.later
    and names_its_rules(precedence, rule_count)
}

// There's a constraint for each trial, and then one for each precedence.
spec fn is_translation(
  constraints: [Constraint],
  rule_count: Int,
  trials: [Trial],
  precedences: [Precedence],
) -> Bool {
  constraints.size == trials.size + precedences.size
    and (every id, trial in trials {
      trial.verdicts.size == rule_count and stands_for(constraints[id], trial)
    })
    and every id, precedence in precedences {
      enforces(constraints[trials.size + id], precedence, rule_count)
    }
}

proof fn verdicts_decide(constraint: Constraint, trial: Trial) {
  require has_verdicts_of(constraint, trial), trial.verdicts.size <= max_list_size
  claim has_a_chance(constraint, trial) == not has_no_right_rule(trial)
  claim if has_a_chance(constraint, trial) {
    stands_for(constraint, trial)
  } else {
    is_hopeless(trial)
  }
}

proof fn each_constraint_decides(
  order: [Size],
  constraints: [Constraint],
  rule_count: Int,
  trials: [Trial],
  precedences: [Precedence],
) {
  require is_translation(constraints, rule_count, trials, precedences), is_order(order, rule_count)
  require order.size <= max_list_size
  claim every id, constraint in constraints {
    constraint.is_met_by(order)
      == if id < trials.size {
        gets_right(order, trials[id])
      } else {
        honors(order, precedences[id - trials.size])
      }
  }
}

spec fn is_examples_of(group: [Size], ids: [Size], example_count: Int) -> Bool {
  is_ascending(group) and every id: Size { group.has(id) == (ids.has(id) and id < example_count) }
}

spec fn is_precedences_of(chosen: [Size], ids: [Size], example_count: Int) -> Bool {
  is_ascending(chosen)
    and (every id in chosen {
      any member in ids { member == example_count + id }
    })
    and every member in ids {
      member < example_count or any id in chosen { member == example_count + id }
    }
}

spec fn is_move_for(move: Move, shift: Shift, example_count: Int) -> Bool {
  move.from == shift.rule
    and move.to == shift.position
    and if is_ascending(shift.reasons) {
      is_examples_of(move.examples, shift.reasons, example_count)
        and is_precedences_of(move.precedences, shift.reasons, example_count)
    }
}
