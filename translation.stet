// Turns examples and precedences into the solver's constraints, and names them again in its answer.
// There's a constraint for each example, and then one for each precedence.

part of ruleorder

fn precedence_constraints(precedences: [Precedence], rule_count: Size) -> List<Constraint>
    fails PrecedenceError {
  claim if succeeds { result.all(constraint => constraint.fits(rule_count)) }
  claim if succeeds { is_translation(result, rule_count, [], precedences) }
  claim fails == not can_honor(rule_count, precedences)
  claim if fails :unknown_rule(id) { is_first_unknown(id, rule_count, precedences) }
  claim if fails :circular(ids) { is_circle(ids, rule_count, precedences) }

  var constraints = List<Constraint>()
  for id, precedence in precedences {
    Precedence { earlier, later } = precedence
    if not (0 <= earlier < rule_count and 0 <= later < rule_count) { fail :unknown_rule(id) }
    constraints.push(Constraint { leaders: [earlier], followers: [later] })
  }

  if solver.solve(rule_count, constraints) is :conflict(ids) {
    proof blame_carries_over(ids, [], ids, constraints, rule_count, [], precedences)
    fail :circular(ids)
  }

  constraints
}

// An example is hopeless if no order could get it right.
type TranslatedExamples = constraints(List<Constraint>) | hopeless(Size)

// Stops at the first hopeless example, without trying those after it.
fn example_constraints<Condition, Input, Outcome: Equal, E>(
  examples: [Example<Input, Outcome>],
  rules: [Rule<Condition, Outcome>],
  matches: fn(Condition, Input) -> Bool fails E,
  fallback: Outcome?,
) -> TranslatedExamples fails E {
  spec trials = examples.map(example => trial_of(example, rules, matches, fallback))

  claim if succeeds and result is :constraints(all) {
    all.size == examples.size and all.all(constraint => constraint.fits(rules.size))
  }

  claim if succeeds and result is :constraints(all) {
    is_translation(all, rules.size, trials, [])
      and trials.find_where(has_no_right_rule) is none
      and every example in examples { can_try(example.input, rules, matches) }
  }

  claim if succeeds and result is :hopeless(id) {
    trials.find_where(has_no_right_rule) == id
      and is_hopeless(trials[id])
      and every tried in 0..=id { can_try(examples[tried].input, rules, matches) }
  }

  claim if fails {
    any example in examples { not can_try(example.input, rules, matches) }
  }

  // This changes no answer, but it moves the loop's machine code. Without it, one processor ran a
  // trivial `matches` three times as slowly, so time a built test/contradictions.stet if it goes.
  if examples.is_empty() { return :constraints([]) }

  var constraints = List<Constraint>()
  for id, example in examples {
    // An order meets one of these constraints just when it gets that example right.
    invariant every done in 0..id { stands_for(constraints[done], trials[done]) }

    constraint = constraint_for(example, rules, matches, fallback) else return :hopeless(id)
    constraints.push(constraint)
  }

  :constraints(constraints)
}

// Returns none if no order could get the example right.
fn constraint_for<Condition, Input, Outcome: Equal, E>(
  example: Example<Input, Outcome>,
  rules: [Rule<Condition, Outcome>],
  matches: fn(Condition, Input) -> Bool fails E,
  fallback: Outcome?,
) -> Constraint? fails E {
  spec trial = trial_of(example, rules, matches, fallback)

  claim if succeeds and result is some(constraint) { constraint.fits(rules.size) }
  claim succeeds == can_try(example.input, rules, matches)
  claim if succeeds { (result is none) == has_no_right_rule(trial) }
  claim if succeeds {
    if result is some(constraint) { stands_for(constraint, trial) } else { is_hopeless(trial) }
  }

  var leaders = List<Size>(), followers = List<Size>()
  for at, rule in rules {
    // So far, the leaders are the rules that are right, and the followers those that are wrong.
    invariant lists_verdicts(leaders, :right, trial, at)
      and lists_verdicts(followers, :wrong, trial, at)

    // A retired rule is tried too, since a failure on it has to fail the call.
    if not matches(rule.condition, example.input) or rule.is_retired { continue }
    if rule.outcome == example.approved { leaders.push(at) } else { followers.push(at) }
  }

  // The first match is right just when a leader comes before every follower.
  proof verdicts_decide(Constraint { leaders, followers }, trial)
  fallback_is_right = followers.is_empty() and fallback == example.approved
  if leaders.is_empty() and not fallback_is_right {
    none
  } else {
    Constraint { leaders, followers }
  }
}

fn move_for(shift: Shift, example_count: Size) -> Move {
  claim is_move_for(result, shift, example_count)

  Move {
    from: shift.rule,
    to: shift.position,
    examples: examples_among(shift.reasons, example_count),
    precedences: precedences_among(shift.reasons, example_count),
  }
}

fn contradiction_for(conflict: [Size], example_count: Size) -> Contradiction {
  claim if is_ascending(conflict) {
    is_examples_of(result.examples, conflict, example_count)
      and is_precedences_of(result.precedences, conflict, example_count)
  }

  Contradiction {
    examples: examples_among(conflict, example_count),
    precedences: precedences_among(conflict, example_count),
  }
}

fn examples_among(constraint_ids: [Size], example_count: Size) -> List<Size> {
  claim if is_ascending(constraint_ids) { is_examples_of(result, constraint_ids, example_count) }

  constraint_ids.filter(id => id < example_count)
}

fn precedences_among(constraint_ids: [Size], example_count: Size) -> List<Size> {
  claim if is_ascending(constraint_ids) { is_precedences_of(result, constraint_ids, example_count) }

  constraint_ids.filter_map(id => Size.of(id - example_count))
}
