// Why the changes and orphans that are found from lists of matching rules are the real ones. None
// of this is compiled.

part of ruleorder

spec fn lists_hits(matching: [Size], hits: Hits) -> Bool {
  is_ascending(matching) and every rule: Size { matching.has(rule) == hits.has(rule) }
}

spec fn lists_past_hits(matched: [List<Size>], past_hits: [Hits]) -> Bool {
  matched.size == past_hits.size and every id, hits in past_hits { lists_hits(matched[id], hits) }
}

spec fn new_rule_for<Condition, Outcome>(
  matching: [Size],
  order: [Size],
  rules: [Rule<Condition, Outcome>],
) -> Size? {
  order[try order.find_where(rule => matching.has(rule) and is_in_force(rule, rules))]
}

// The same test as `hits_show_change`, on the list of matching rules that the code keeps. It works
// out the two rules for itself.
spec fn matching_shows_change<Condition, Outcome: Equal>(
  matching: [Size],
  order: [Size],
  rules: [Rule<Condition, Outcome>],
) -> Bool {
  matching.size > 0
    and new_rule_for(matching, order, rules) is some(new_rule)
    and new_rule != matching[0]
    and new_rule < rules.size
    and matching[0] < rules.size
    and rules[new_rule].outcome != rules[matching[0]].outcome
}

// These are just the changes among the past inputs before `end`.
spec fn lists_changes<Condition, Outcome: Equal>(
  changes: [Change],
  order: [Size],
  rules: [Rule<Condition, Outcome>],
  matched: [List<Size>],
  end: Int,
) -> Bool {
  (every change in changes {
    change.input < end
      and change.input < matched.size
      and matching_shows_change(matched[change.input], order, rules)
      and change.old_rule == matched[change.input][0]
      and new_rule_for(matched[change.input], order, rules) == change.new_rule
  })
    and (every at, change in changes {
      every earlier in 0..at { changes[earlier].input < change.input }
    })
    and every input, matching in matched {
      if input < end and matching_shows_change(matching, order, rules) {
        any change in changes { change.input == input }
      }
    }
}

proof fn changes_carry_over<Condition, Outcome: Equal>(
  changes: [Change],
  order: [Size],
  rules: [Rule<Condition, Outcome>],
  matched: [List<Size>],
  past_hits: [Hits],
) {
  require lists_past_hits(matched, past_hits),
    lists_changes(changes, order, rules, matched, matched.size)
  require every hits in past_hits { hits.by_rule.size <= max_list_size }
  claim are_changes_of(changes, order, rules, past_hits)

  prove every input, hits in past_hits {
    every old_rule: Size {
      every new_rule: Size {
        hits_show_change(hits, old_rule, new_rule, order, rules)
          == (matching_shows_change(matched[input], order, rules)
            and old_rule == matched[input][0]
            and new_rule_for(matched[input], order, rules) == new_rule)
      }
    }
  }
}

// The same test as `hits_show_orphan`, on that list.
spec fn matching_shows_orphan<Condition, Outcome: Equal>(
  matching: [Size],
  rules: [Rule<Condition, Outcome>],
  fallback: Outcome?,
) -> Bool {
  matching.size > 0
    and matching[0] < rules.size
    and (every rule in matching { not is_in_force(rule, rules) })
    and fallback != rules[matching[0]].outcome
}

// These are just the orphans among the past inputs before `end`.
spec fn lists_orphans<Condition, Outcome: Equal>(
  orphans: [Orphan],
  rules: [Rule<Condition, Outcome>],
  matched: [List<Size>],
  fallback: Outcome?,
  end: Int,
) -> Bool {
  (every orphan in orphans {
    orphan.input < end
      and orphan.input < matched.size
      and matching_shows_orphan(matched[orphan.input], rules, fallback)
      and orphan.old_rule == matched[orphan.input][0]
  })
    and (every at, orphan in orphans {
      every earlier in 0..at { orphans[earlier].input < orphan.input }
    })
    and every input, matching in matched {
      if input < end and matching_shows_orphan(matching, rules, fallback) {
        any orphan in orphans { orphan.input == input }
      }
    }
}

proof fn orphans_carry_over<Condition, Outcome: Equal>(
  orphans: [Orphan],
  rules: [Rule<Condition, Outcome>],
  matched: [List<Size>],
  past_hits: [Hits],
  fallback: Outcome?,
) {
  require lists_past_hits(matched, past_hits),
    lists_orphans(orphans, rules, matched, fallback, matched.size)
  require every hits in past_hits { hits.by_rule.size <= max_list_size }
  claim are_orphans_of(orphans, rules, past_hits, fallback)
}
