// Why an ordering that's right for the constraints is right for the examples, the precedences and
// the past inputs. This joins lowering.stet, raising.stet and past.stet. None of it is compiled.

part of ruleorder

// This is the order that the solver gives in that direction.
spec fn Problem.is_solved_by(self, direction: Direction, order: [Size], rule_count: Int) -> Bool {
  is_solution(order, rule_count, @constraints) and match direction {
    :lowered => passes_only_held_rules(order, @constraints)
    :raised => keeps_latest_lowest(order, @constraints)
  }
}

// The moves stand for these shifts, which are the solver's for that order.
spec fn Problem.explains(
  self,
  shifts: [Shift],
  direction: Direction,
  order: [Size],
  moves: [Move],
) -> Bool {
  moves.size == shifts.size
    and (every at, move in moves { is_move_for(move, shifts[at], @example_count) })
    and match direction {
      :lowered => are_delays_of(shifts, order, @constraints)
      :raised => are_rises_of(shifts, order, @constraints)
    }
}

// All but its orphans are right, in the solver's terms, for the way that it names.
spec fn Problem.is_answered_by<Condition, Outcome: Equal>(
  self,
  found: Ordering<Condition, Outcome>,
  rules: [Rule<Condition, Outcome>],
) -> Bool {
  @is_solved_by(found.way, found.order, rules.size)
    and is_rearranged(found, rules)
    and (any shifts: List<Shift> { @explains(shifts, found.way, found.order, found.moves) })
    and lists_changes(found.changes, found.order, rules, @matched, @matched.size)
}

spec fn Problem.has_no_gentler_answer_than<Condition, Outcome: Equal>(
  self,
  found: Ordering<Condition, Outcome>,
  rules: [Rule<Condition, Outcome>],
) -> Bool {
  any other: Ordering<Condition, Outcome> {
    other.way != found.way and @is_answered_by(other, rules) and is_gentler_than(found, other)
  }
}

// Its constraints and matches are those of the caller's examples, precedences and past inputs.
spec fn Problem.stands_for(
  self,
  rule_count: Int,
  trials: [Trial],
  precedences: [Precedence],
  past_hits: [Hits],
) -> Bool {
  is_translation(@constraints, rule_count, trials, precedences)
    and @example_count == trials.size
    and lists_past_hits(@matched, past_hits)
    and rule_count <= max_list_size
    and @constraints.size <= max_list_size
    and every hits in past_hits { hits.by_rule.size <= max_list_size }
}

proof fn ordering_carries_over<Condition, Outcome: Equal>(
  found: Ordering<Condition, Outcome>,
  way: Way,
  problem: Problem,
  rules: [Rule<Condition, Outcome>],
  trials: [Trial],
  precedences: [Precedence],
  past_hits: [Hits],
  fallback: Outcome?,
) {
  require problem.stands_for(rules.size, trials, precedences, past_hits),
    problem.is_answered_by(found, rules)
  require lists_orphans(found.orphans, rules, problem.matched, fallback, problem.matched.size)
  require if way == :gentler { problem.has_no_gentler_answer_than(found, rules) }
  claim is_answer_of_its_way(found, rules, trials, precedences, past_hits)
  claim are_orphans_of(found.orphans, rules, past_hits, fallback)
  claim if already_works(rules.size, trials, precedences) {
    is_unchanged(found.order) and found.moves.size == 0
  }

  claim if way == :gentler {
    any other: Ordering<Condition, Outcome> {
      other.way != found.way
        and is_answer_of_its_way(other, rules, trials, precedences, past_hits)
        and is_gentler_than(found, other)
    }
  }

  answer_carries_over(found, problem, rules, trials, precedences, past_hits)
  orphans_carry_over(found.orphans, rules, problem.matched, past_hits, fallback)
  prove every other: Ordering<Condition, Outcome> {
    if problem.is_answered_by(other, rules) {
      is_answer_of_its_way(other, rules, trials, precedences, past_hits)
    }
  } by {
    answer_carries_over(other, problem, rules, trials, precedences, past_hits)
  }
}

proof fn answer_carries_over<Condition, Outcome: Equal>(
  found: Ordering<Condition, Outcome>,
  problem: Problem,
  rules: [Rule<Condition, Outcome>],
  trials: [Trial],
  precedences: [Precedence],
  past_hits: [Hits],
) {
  require problem.stands_for(rules.size, trials, precedences, past_hits),
    problem.is_answered_by(found, rules)
  claim is_answer_of_its_way(found, rules, trials, precedences, past_hits)
  claim if already_works(rules.size, trials, precedences) {
    is_unchanged(found.order) and found.moves.size == 0
  }

  Problem { constraints, matched, .. } = problem
  Ordering { order, moves, way, .. } = found
  changes_carry_over(found.changes, order, rules, matched, past_hits)
  match way {
    :lowered => {
      lowering_carries_over(order, constraints, rules.size, trials, precedences)
      prove every delays: List<Shift> {
        if problem.explains(delays, way, order, moves) {
          are_lowered_moves_of(moves, order, trials, precedences)
            and if is_unchanged(order) { moves.size == 0 }
        }
      } by {
        delays_carry_over(moves, delays, order, constraints, trials, precedences)
      }
    }
    :raised => {
      raising_carries_over(order, constraints, rules.size, trials, precedences)
      prove every rises: List<Shift> {
        if problem.explains(rises, way, order, moves) {
          are_raised_moves_of(moves, order, trials, precedences)
            and if is_unchanged(order) { moves.size == 0 }
        }
      } by {
        rises_carry_over(moves, rises, order, constraints, trials, precedences)
      }
    }
  }
}
