// The terms that the claims on `reorder` use. None of this is compiled.

part of ruleorder

type Verdict = no_match | right | wrong

// How each rule would judge one example in the new list, and whether the fallback is its approved
// outcome.
spec data Trial { verdicts: List<Verdict>, fallback_is_right: Bool }

spec fn trial_of<Condition, Input, Outcome: Equal, E>(
  example: Example<Input, Outcome>,
  rules: [Rule<Condition, Outcome>],
  matches: fn(Condition, Input) -> Bool fails E,
  fallback: Outcome?,
) -> Trial {
  verdicts = rules.map(rule => {
    if rule.is_retired { return Verdict.no_match }
    if not (matches(rule.condition, example.input) returns true) { return Verdict.no_match }
    if rule.outcome == example.approved { Verdict.right } else { Verdict.wrong }
  })

  Trial { verdicts, fallback_is_right: fallback == example.approved }
}

// `matches` has an answer for this input and every rule.
spec fn can_try<Condition, Input, Outcome, E>(
  input: Input,
  rules: [Rule<Condition, Outcome>],
  matches: fn(Condition, Input) -> Bool fails E,
) -> Bool {
  every rule in rules { not (matches(rule.condition, input) fails) }
}

spec fn Trial.verdict(self, rule: Size) -> Verdict { @verdicts.get(rule) else :no_match }

// The first rule that matches is right. If none matches, the fallback is.
spec fn gets_right(order: [Size], trial: Trial) -> Bool {
  first =
    order.find_where(rule => trial.verdict(rule) != :no_match) else return trial.fallback_is_right
  trial.verdict(order[first]) == :right
}

// No rule that matches is right, and it's no use leaving it to the fallback.
spec fn has_no_right_rule(trial: Trial) -> Bool {
  not trial.verdicts.has(:right) and (trial.verdicts.has(:wrong) or not trial.fallback_is_right)
}

// The later rule is in the order, and never without the earlier one somewhere above it.
spec fn honors(order: [Size], precedence: Precedence) -> Bool {
  (any rule in order { rule == precedence.later }) and every at, rule in order {
    if rule == precedence.later {
      any above in 0..at { order[above] == precedence.earlier }
    }
  }
}

spec fn works(order: [Size], rule_count: Int, trials: [Trial], precedences: [Precedence]) -> Bool {
  is_order(order, rule_count)
    and (every trial in trials { gets_right(order, trial) })
    and every precedence in precedences { honors(order, precedence) }
}

spec fn is_unchanged(order: [Size]) -> Bool {
  every at, rule in order { rule == at }
}

// Where the two first differ, this order has the rule that was higher in the current one.
spec fn is_preferred_from_top_to(order: [Size], other: [Size]) -> Bool {
  order.size == other.size and every at, rule in order {
    if every above in 0..at { order[above] == other[above] } { rule <= other[at] }
  }
}

spec fn is_preferred_from_top(
  order: [Size],
  rule_count: Int,
  trials: [Trial],
  precedences: [Precedence],
) -> Bool {
  every other: List<Size> {
    if works(other, rule_count, trials, precedences) { is_preferred_from_top_to(order, other) }
  }
}

// Where the two last differ, this order has the rule that was lower in the current one.
spec fn is_preferred_from_bottom_to(order: [Size], other: [Size]) -> Bool {
  order.size == other.size and every at, rule in order {
    if every below in at + 1..order.size { order[below] == other[below] } { rule >= other[at] }
  }
}

spec fn is_preferred_from_bottom(
  order: [Size],
  rule_count: Int,
  trials: [Trial],
  precedences: [Precedence],
) -> Bool {
  every other: List<Size> {
    if works(other, rule_count, trials, precedences) { is_preferred_from_bottom_to(order, other) }
  }
}

spec fn already_works(rule_count: Int, trials: [Trial], precedences: [Precedence]) -> Bool {
  any order: List<Size> {
    is_unchanged(order) and works(order, rule_count, trials, precedences)
  }
}

// Where the first rule that passed this one is, if any rule did.
spec fn first_passer(order: [Size], position: Int) -> Size? {
  if not 0 <= position < order.size { return none }
  order[..position].find_where(other => other > order[position])
}

// There's one move for each rule that was passed and for no other, in the old list's order.
spec fn lists_passed_rules(moves: [Move], order: [Size]) -> Bool {
  (every move in moves {
    first_passer(order, move.to) is not none and order[move.to] == move.from
  })
    and (every at, move in moves {
      every earlier in 0..at { moves[earlier].from < move.from }
    })
    and every position, rule in order {
      if first_passer(order, position) is not none {
        any move in moves { move.from == rule }
      }
    }
}

// The order, with the rule at this position put back just ahead of the first rule that passed it.
spec fn put_ahead(order: [Size], position: Int) -> [Size] {
  passer = first_passer(order, position) else return order
  order[..passer] + [order[position]] + order[passer..position] + order[position + 1..]
}

// It names just what would go wrong in the order that undoes it, once each, and something would.
spec fn is_explained(
  move: Move,
  undone: [Size],
  trials: [Trial],
  precedences: [Precedence],
) -> Bool {
  move.examples.size + move.precedences.size > 0
    and is_ascending(move.examples)
    and is_ascending(move.precedences)
    and (every id: Size {
      move.examples.has(id) == (id < trials.size and not gets_right(undone, trials[id]))
    })
    and every id: Size {
      move.precedences.has(id) == (id < precedences.size and not honors(undone, precedences[id]))
    }
}

spec fn are_lowered_moves_of(
  moves: [Move],
  order: [Size],
  trials: [Trial],
  precedences: [Precedence],
) -> Bool {
  lists_passed_rules(moves, order) and every move in moves {
    is_explained(move, put_ahead(order, move.to), trials, precedences)
  }
}

// Where the last rule that this one passed is, if it passed any.
spec fn last_passed(order: [Size], position: Int) -> Size? {
  if not 0 <= position < order.size { return none }
  last = try order.find_last_where(other => other < order[position])
  if last > position { last } else { none }
}

// There's one move for each rule that passed another and for no other, in the old list's order.
spec fn lists_passing_rules(moves: [Move], order: [Size]) -> Bool {
  (every move in moves {
    last_passed(order, move.to) is not none and order[move.to] == move.from
  })
    and (every at, move in moves {
      every earlier in 0..at { moves[earlier].from < move.from }
    })
    and every position, rule in order {
      if last_passed(order, position) is not none {
        any move in moves { move.from == rule }
      }
    }
}

// The order, with the rule at this position put back just behind the last rule that it passed.
spec fn put_behind(order: [Size], position: Int) -> [Size] {
  passed = last_passed(order, position) else return order
  order[..position] + order[position + 1..passed + 1] + [order[position]] + order[passed + 1..]
}

spec fn are_raised_moves_of(
  moves: [Move],
  order: [Size],
  trials: [Trial],
  precedences: [Precedence],
) -> Bool {
  lists_passing_rules(moves, order) and every move in moves {
    is_explained(move, put_behind(order, move.to), trials, precedences)
  }
}

// Some order honors every precedence, and gets each example in the group right.
spec fn can_satisfy(
  group: [Size],
  rule_count: Int,
  trials: [Trial],
  precedences: [Precedence],
) -> Bool {
  any order: List<Size> { satisfies(order, group, rule_count, trials, precedences) }
}

spec fn satisfies(
  order: [Size],
  group: [Size],
  rule_count: Int,
  trials: [Trial],
  precedences: [Precedence],
) -> Bool {
  works(order, rule_count, [], precedences)
    and every id in group { id < trials.size and gets_right(order, trials[id]) }
}

spec fn can_honor(rule_count: Int, precedences: [Precedence]) -> Bool {
  any order: List<Size> { works(order, rule_count, [], precedences) }
}

// No order satisfies the group, but some order does if any one of its examples is removed.
spec fn is_minimal_contradiction(
  group: [Size],
  rule_count: Int,
  trials: [Trial],
  precedences: [Precedence],
) -> Bool {
  (every id in group { id < trials.size })
    and not can_satisfy(group, rule_count, trials, precedences)
    and every at in 0..group.size {
      can_satisfy(group.without(at), rule_count, trials, precedences)
    }
}

spec fn names_its_rules(precedence: Precedence, rule_count: Int) -> Bool {
  0 <= precedence.earlier < rule_count and 0 <= precedence.later < rule_count
}

// The order gets each example in the group right, and honors the chosen precedences.
spec fn satisfies_under(
  order: [Size],
  group: [Size],
  chosen: [Size],
  rule_count: Int,
  trials: [Trial],
  precedences: [Precedence],
) -> Bool {
  satisfies(order, group, rule_count, trials, [])
    and every id in chosen { id < precedences.size and honors(order, precedences[id]) }
}

spec fn can_satisfy_under(
  group: [Size],
  chosen: [Size],
  rule_count: Int,
  trials: [Trial],
  precedences: [Precedence],
) -> Bool {
  any order: List<Size> {
    satisfies_under(order, group, chosen, rule_count, trials, precedences)
  }
}

// The blamed precedences are enough to keep the group from being satisfied, and each is needed for
// that.
spec fn are_to_blame(
  blamed: [Size],
  group: [Size],
  rule_count: Int,
  trials: [Trial],
  precedences: [Precedence],
) -> Bool {
  (every id in blamed { id < precedences.size })
    and not can_satisfy_under(group, blamed, rule_count, trials, precedences)
    and every at in 0..blamed.size {
      can_satisfy_under(group, blamed.without(at), rule_count, trials, precedences)
    }
}

spec fn is_first_unknown(id: Size, rule_count: Int, precedences: [Precedence]) -> Bool {
  precedences.find_where(precedence => not names_its_rules(precedence, rule_count)) == id
}

// No order honors all of these, though their rules exist. Without any one of them, some order does.
spec fn is_circle(ids: [Size], rule_count: Int, precedences: [Precedence]) -> Bool {
  (every precedence in precedences { names_its_rules(precedence, rule_count) })
    and are_to_blame(ids, [], rule_count, [], precedences)
}

// Which rules match one past input, retired or not.
spec data Hits { by_rule: List<Bool> }

spec fn hits_of<Condition, Input, Outcome, E>(
  input: Input,
  rules: [Rule<Condition, Outcome>],
  matches: fn(Condition, Input) -> Bool fails E,
) -> Hits {
  Hits { by_rule: rules.map(rule => matches(rule.condition, input) returns true) }
}

spec fn Hits.has(self, rule: Int) -> Bool { @by_rule.get(rule) else false }

spec fn is_in_force<Condition, Outcome>(rule: Size, rules: [Rule<Condition, Outcome>]) -> Bool {
  rule < rules.size and not rules[rule].is_retired
}

// The first rules to match in the old list and in the new one are these two, and they differ in
// their outcomes too. Retired rules only match in the old one.
spec fn hits_show_change<Condition, Outcome: Equal>(
  hits: Hits,
  old_rule: Int,
  new_rule: Int,
  order: [Size],
  rules: [Rule<Condition, Outcome>],
) -> Bool {
  hits.by_rule.find_where(is_hit => is_hit) is some(first)
    and order.find_where(rule => hits.has(rule) and is_in_force(rule, rules)) is some(at)
    and old_rule == first
    and new_rule == order[at]
    and old_rule != new_rule
    and old_rule < rules.size
    and new_rule < rules.size
    and rules[old_rule].outcome != rules[new_rule].outcome
}

// Each past input that changes is listed once, in ascending order, and no other is.
spec fn are_changes_of<Condition, Outcome: Equal>(
  changes: [Change],
  order: [Size],
  rules: [Rule<Condition, Outcome>],
  past_hits: [Hits],
) -> Bool {
  (every change in changes {
    change.input < past_hits.size
      and hits_show_change(past_hits[change.input], change.old_rule, change.new_rule, order, rules)
  })
    and (every at, change in changes {
      every earlier in 0..at { changes[earlier].input < change.input }
    })
    and every input, hits in past_hits {
      every old_rule: Size {
        every new_rule: Size {
          if hits_show_change(hits, old_rule, new_rule, order, rules) {
            any change in changes { change.input == input }
          }
        }
      }
    }
}

// This rule was the first to match in the old list, none matches in the new one, and the fallback
// isn't its outcome.
spec fn hits_show_orphan<Condition, Outcome: Equal>(
  hits: Hits,
  old_rule: Int,
  rules: [Rule<Condition, Outcome>],
  fallback: Outcome?,
) -> Bool {
  hits.by_rule.find_where(is_hit => is_hit) is some(first)
    and old_rule == first
    and old_rule < rules.size
    and (every rule: Size { not (hits.has(rule) and is_in_force(rule, rules)) })
    and fallback != rules[old_rule].outcome
}

// Each orphan is listed once, in ascending order, and no other past input is.
spec fn are_orphans_of<Condition, Outcome: Equal>(
  orphans: [Orphan],
  rules: [Rule<Condition, Outcome>],
  past_hits: [Hits],
  fallback: Outcome?,
) -> Bool {
  (every orphan in orphans {
    orphan.input < past_hits.size
      and hits_show_orphan(past_hits[orphan.input], orphan.old_rule, rules, fallback)
  })
    and (every at, orphan in orphans {
      every earlier in 0..at { orphans[earlier].input < orphan.input }
    })
    and every input, hits in past_hits {
      every old_rule: Size {
        if hits_show_orphan(hits, old_rule, rules, fallback) {
          any orphan in orphans { orphan.input == input }
        }
      }
    }
}

// This is the whole answer of the way that it names, apart from the orphans, which no way affects.
spec fn is_answer_of_its_way<Condition, Outcome: Equal>(
  found: Ordering<Condition, Outcome>,
  rules: [Rule<Condition, Outcome>],
  trials: [Trial],
  precedences: [Precedence],
  past_hits: [Hits],
) -> Bool {
  works(found.order, rules.size, trials, precedences)
    and are_changes_of(found.changes, found.order, rules, past_hits)
    and match found.way {
      :lowered => is_preferred_from_top(found.order, rules.size, trials, precedences)
        and are_lowered_moves_of(found.moves, found.order, trials, precedences)
      :raised => is_preferred_from_bottom(found.order, rules.size, trials, precedences)
        and are_raised_moves_of(found.moves, found.order, trials, precedences)
    }
}

spec fn is_gentler_than<Condition, Outcome>(
  found: Ordering<Condition, Outcome>,
  other: Ordering<Condition, Outcome>,
) -> Bool {
  if found.changes.size != other.changes.size { return found.changes.size < other.changes.size }
  if found.moves.size != other.moves.size { return found.moves.size < other.moves.size }
  found.way == :lowered
}

// The rest is about a caller's own program, which runs a list from the top. It uses none of the
// terms above, so that a slip in those can't hide here too.
spec fn old_outcome<Condition, Input, Outcome: Copy, E>(
  input: Input,
  rules: [Rule<Condition, Outcome>],
  matches: fn(Condition, Input) -> Bool fails E,
  fallback: Outcome?,
) -> Outcome? {
  first = rules.find_where(rule => matches(rule.condition, input) returns true) else return fallback
  rules[first].outcome
}

spec fn new_outcome<Condition, Input, Outcome: Copy, E>(
  input: Input,
  rules: [Rule<Condition, Outcome>],
  matches: fn(Condition, Input) -> Bool fails E,
  fallback: Outcome?,
) -> Outcome? {
  first = rules.find_where(
    rule => not rule.is_retired and (matches(rule.condition, input) returns true)
  ) else return fallback
  rules[first].outcome
}

spec fn is_listed<Condition, Outcome>(id: Int, found: Ordering<Condition, Outcome>) -> Bool {
  (any change in found.changes { change.input == id })
    or any orphan in found.orphans { orphan.input == id }
}

spec fn gives_approved_outcomes<Condition, Input, Outcome: Copy + Equal, E>(
  rules: [Rule<Condition, Outcome>],
  examples: [Example<Input, Outcome>],
  matches: fn(Condition, Input) -> Bool fails E,
  fallback: Outcome?,
) -> Bool {
  every example in examples {
    new_outcome(example.input, rules, matches, fallback) == example.approved
  }
}

spec fn lists_what_differs<Condition, Input, Outcome: Copy + Equal, E>(
  found: Ordering<Condition, Outcome>,
  rules: [Rule<Condition, Outcome>],
  past: [Input],
  matches: fn(Condition, Input) -> Bool fails E,
  fallback: Outcome?,
) -> Bool {
  every id, input in past {
    is_listed_if_it_differs(id, input, found, rules, matches, fallback)
  }
}

// An outcome such as NaN differs even from itself, so comparing can't show whether it has changed.
spec fn is_listed_if_it_differs<Condition, Input, Outcome: Copy + Equal, E>(
  id: Int,
  input: Input,
  found: Ordering<Condition, Outcome>,
  rules: [Rule<Condition, Outcome>],
  matches: fn(Condition, Input) -> Bool fails E,
  fallback: Outcome?,
) -> Bool {
  before = old_outcome(input, rules, matches, fallback)
  after = new_outcome(input, found.rules, matches, fallback)
  before != before or is_listed(id, found) == (after != before)
}
