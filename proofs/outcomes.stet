// Why a caller who runs the returned list sees what the answer says. None of this is compiled.

part of ruleorder

spec fn is_rearranged<Condition, Outcome>(
  found: Ordering<Condition, Outcome>,
  rules: [Rule<Condition, Outcome>],
) -> Bool {
  is_order(found.order, rules.size) and identical(found.rules, found.order.map(rule => rules[rule]))
}

proof fn past_input_is_listed_if_it_differs<Condition, Input, Outcome: Copy + Equal, E>(
  id: Int,
  input: Input,
  found: Ordering<Condition, Outcome>,
  rules: [Rule<Condition, Outcome>],
  matches: fn(Condition, Input) -> Bool fails E,
  fallback: Outcome?,
  past_hits: [Hits],
) {
  require is_rearranged(found, rules),
    0 <= id < past_hits.size,
    past_hits[id] == hits_of(input, rules, matches)
  require are_changes_of(found.changes, found.order, rules, past_hits)
  require are_orphans_of(found.orphans, rules, past_hits, fallback)
  claim is_listed_if_it_differs(id, input, found, rules, matches, fallback)

  hits = past_hits[id]
  prove every at, rule in found.rules {
    (hits.has(found.order[at]) and is_in_force(found.order[at], rules))
      == (not rule.is_retired and (matches(rule.condition, input) returns true))
  }
}

proof fn outcomes_carry_over<Condition, Input, Outcome: Copy + Equal, E>(
  found: Ordering<Condition, Outcome>,
  rules: [Rule<Condition, Outcome>],
  examples: [Example<Input, Outcome>],
  matches: fn(Condition, Input) -> Bool fails E,
  fallback: Outcome?,
  past: [Input],
) {
  spec trials = examples.map(example => trial_of(example, rules, matches, fallback))
  spec past_hits = past.map(input => hits_of(input, rules, matches))

  require is_rearranged(found, rules), every trial in trials { gets_right(found.order, trial) }
  require are_changes_of(found.changes, found.order, rules, past_hits)
  require are_orphans_of(found.orphans, rules, past_hits, fallback)

  claim gives_approved_outcomes(found.rules, examples, matches, fallback)
  claim lists_what_differs(found, rules, past, matches, fallback)

  prove every id, input in past {
    is_listed_if_it_differs(id, input, found, rules, matches, fallback)
  } by {
    past_input_is_listed_if_it_differs(id, input, found, rules, matches, fallback, past_hits)
  }
}
