// Finds the past inputs that an order changes, and those that retiring a rule leaves with none.

part of ruleorder

// For each past input, the rules that match it, retired or not, in ascending order.
fn match_past<Condition, Input, Outcome, E>(
  past: [Input],
  rules: [Rule<Condition, Outcome>],
  matches: fn(Condition, Input) -> Bool fails E,
) -> List<List<Size>> fails E {
  spec past_hits = past.map(input => hits_of(input, rules, matches))

  claim if succeeds {
    result.all(matching => matching.all(rule => rule < rules.size))
  }

  claim succeeds == every input in past { can_try(input, rules, matches) }
  claim if succeeds { lists_past_hits(result, past_hits) }

  var matched = List<List<Size>>()
  for input in past { matched.push(rules_matching(input, rules, matches)) }

  matched
}

fn rules_matching<Condition, Input, Outcome, E>(
  input: Input,
  rules: [Rule<Condition, Outcome>],
  matches: fn(Condition, Input) -> Bool fails E,
) -> List<Size> fails E {
  spec hits = hits_of(input, rules, matches)

  claim if succeeds { result.all(rule => rule < rules.size) }
  claim succeeds == can_try(input, rules, matches)
  claim if succeeds { lists_hits(result, hits) }

  var matching = List<Size>()
  for at, rule in rules {
    if matches(rule.condition, input) { matching.push(at) }
  }

  matching
}

fn find_changes<Condition, Outcome: Equal>(
  order: [Size],
  rules: [Rule<Condition, Outcome>],
  matched: [List<Size>],
) -> List<Change> {
  proved require is_order(order, rules.size)
  require order.size == rules.size and order.all(rule => rule < rules.size)
  require matched.all(matching => matching.all(rule => rule < rules.size))
  claim lists_changes(result, order, rules, matched, matched.size)

  if matched.is_empty() { return [] }

  // A retired rule ranks below all the others, so it's only found for an input that has no other.
  positions = find_positions(order)
  ranks =
    List.filled_by(rules.size, at => if rules[at].is_retired { rules.size } else { positions[at] })

  var changes = List<Change>()
  for input, matching in matched {
    // So far, just the inputs that another rule takes to a different outcome are listed.
    invariant lists_changes(changes, order, rules, matched, input)

    old_rule = matching.first() else continue
    new_rule = matching.min_by(rule => ranks[rule]) else never
    if rules[new_rule].is_retired { continue }

    // An outcome such as NaN differs from itself, so the rules have to be compared too.
    if new_rule != old_rule and rules[new_rule].outcome != rules[old_rule].outcome {
      changes.push(Change { input, old_rule, new_rule })
    }
  }

  changes
}

fn find_orphans<Condition, Outcome: Equal>(
  rules: [Rule<Condition, Outcome>],
  matched: [List<Size>],
  fallback: Outcome?,
) -> List<Orphan> {
  require matched.all(matching => matching.all(rule => rule < rules.size))
  claim lists_orphans(result, rules, matched, fallback, matched.size)

  if matched.is_empty() or not rules.any(rule => rule.is_retired) { return [] }

  var orphans = List<Orphan>()
  for input, matching in matched {
    // So far, just the inputs that lose their outcome to no other rule are listed.
    invariant lists_orphans(orphans, rules, matched, fallback, input)

    old_rule = matching.first() else continue
    if matching.all(rule => rules[rule].is_retired) and fallback != rules[old_rule].outcome {
      orphans.push(Orphan { input, old_rule })
    }
  }

  orphans
}
