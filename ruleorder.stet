// Reorders a first-match list of rules so that every example gets its approved outcome, or finds a
// small group of examples that no order can satisfy.
//
// Rules, examples, precedences and past inputs are named by their positions in the lists that you
// pass, from 0.

pub module

must not panic

part translation, ordering, past, definitions
part proofs/translation, proofs/lowering, proofs/raising, proofs/contradictions
part proofs/ordering, proofs/past, proofs/outcomes

import ./solver/constraint {
  Constraint, has_no_repeat, is_ascending, is_order, is_solution, max_list_size,
  passes_only_held_rules,
}
import ./solver/delays { are_delays_of, find_delays, first_turn_of, lists_holds }
import ./solver/index { find_positions }
import ./solver/raiser { is_later_from, keeps_latest_lowest, raise }
import ./solver/rises { are_rises_of, find_rises, last_turn_of, lists_needs, needs }
import ./solver/shift { Shift }
import ./solver/solver

// The first rule whose condition matches an input decides that input's outcome.
pub data Rule<Condition, Outcome> {
  condition: Condition,
  outcome: Outcome,
  // A retired rule was in force in the old list. It stays in the new one, but matches nothing
  // there.
  is_retired: Bool = false,
}

pub data Example<Input, Outcome> { input: Input, approved: Outcome }

// The rule at `earlier` has to come somewhere before the one at `later`.
pub data Precedence { earlier: Int, later: Int }

// What to do about a rule that's hidden by one above it: lower the one that hides it, or raise it.
// The gentler way is the one that changes fewer past inputs, or else has fewer moves, or else
// lowers.
pub type Way = lower | raise | gentler

// Which of the two made an order.
pub type Direction = lowered | raised

pub type Answer<Condition, Outcome> =
  | ordered(Ordering<Condition, Outcome>)
  | contradiction(Contradiction)

pub data Ordering<Condition, Outcome> {
  // The new list.
  rules: List<Rule<Condition, Outcome>>,
  // For each rule in the new list, its position in the old one.
  order: List<Size>,
  // These are in the old list's order. The rules that aren't here kept their order among
  // themselves.
  moves: List<Move>,
  // The past inputs that now get a different outcome from another rule, in ascending order.
  changes: List<Change> = [],
  // Those that lose their outcome with no rule to take them over, in ascending order. There are
  // none unless a rule is retired.
  orphans: List<Orphan> = [],
  way: Direction = :lowered,
}

// In a lowered order, a rule that now comes after a rule that it used to come before. In a raised
// order, one that now comes before a rule that it used to come after. At least one example or
// precedence called for that.
pub data Move {
  // Its positions in the old list and in the new one. Since others move too, a lowered rule can
  // end up higher than it was, and a raised one lower.
  from: Size,
  to: Size,
  // What it would misjudge or break, if it were put back just ahead of the first rule that passed
  // it, or in a raised order, just behind the last rule that it passed.
  examples: List<Size>,
  precedences: List<Size>,
}

// A past input that a different rule now decides, with a different outcome. Both rules are named by
// their positions in the old list.
pub data Change { input: Size, old_rule: Size, new_rule: Size }

// A past input that only retired rules match. It now gets the fallback, which differs from its old
// rule's outcome, or no outcome at all.
pub data Orphan { input: Size, old_rule: Size }

pub data Contradiction {
  // No order that honors the precedences gets all of these right. Without any one, some order does.
  // There are at most two, if any group that small is a contradiction.
  examples: List<Size>,
  // The precedences that these examples clash with. It's empty if they'd clash under none at all.
  precedences: List<Size>,
}

// The precedences can't be honored, whatever the examples are. Each case holds their positions.
pub type PrecedenceError = unknown_rule(Size) | circular(List<Size>)

PrecedenceError is Shown {
  fn text(self) -> Text {
    match self {
      :unknown_rule(id) => "precedence {id} names a rule that isn't in the list"
      :circular(ids) => "precedences {ids} would put a rule before itself"
    }
  }
}

// Returns an order that gets every example right and honors every precedence, or a contradiction.
//
// `matches` is called at most once for each rule and example, and once for each rule and past
// input, whether or not the rule is retired. `fallback` is the outcome of an input that no rule
// matches, if your list has one. The `past` inputs put no demand on the order, which only lists
// those that it changes.
pub fn reorder<Condition: Copy, Input, Outcome: Copy + Equal, E>(
  rules: [Rule<Condition, Outcome>],
  examples: [Example<Input, Outcome>],
  precedences: [Precedence],
  matches: fn(Condition, Input) -> Bool fails E,
  fallback: Outcome? = none,
  way: Way = :lower,
  past: [Input] = [],
) -> Answer<Condition, Outcome> fails PrecedenceError | E {
  spec trials = examples.map(example => trial_of(example, rules, matches, fallback))
  spec past_hits = past.map(input => hits_of(input, rules, matches))
  spec can_example_fail = any example in examples { not can_try(example.input, rules, matches) }
  spec can_past_fail = any input in past { not can_try(input, rules, matches) }
  spec can_match_fail = can_example_fail or can_past_fail

  // An order has each rule once, gets every example right and honors every precedence.
  claim if succeeds and result is :ordered(found) {
    works(found.order, rules.size, trials, precedences)
      and identical(found.rules, found.order.map(rule => rules[rule]))
  }

  // It's made in the way that was asked for.
  claim if succeeds and result is :ordered(found) and way != :gentler {
    (found.way == :raised) == (way == :raise)
  }

  // Of all the orders that work, a lowered one keeps the earliest rules nearest the top. Its moves
  // are just the rules that were passed, each with all that called for it, and nothing else.
  claim if succeeds and result is :ordered(found) and found.way == :lowered {
    is_preferred_from_top(found.order, rules.size, trials, precedences)
      and are_lowered_moves_of(found.moves, found.order, trials, precedences)
  }

  // A raised one keeps the latest rules nearest the bottom, and its moves are those that passed.
  claim if succeeds and result is :ordered(found) and found.way == :raised {
    is_preferred_from_bottom(found.order, rules.size, trials, precedences)
      and are_raised_moves_of(found.moves, found.order, trials, precedences)
  }

  // A past input is listed exactly when its outcome changes, with the rules that decide it.
  claim if succeeds and result is :ordered(found) {
    are_changes_of(found.changes, found.order, rules, past_hits)
      and are_orphans_of(found.orphans, rules, past_hits, fallback)
  }

  // A retired rule decides nothing. Whoever runs the returned list and skips those rules gets each
  // example's approved outcome, and no past input is said to go to one.
  claim if succeeds and result is :ordered(found) {
    gives_approved_outcomes(found.rules, examples, matches, fallback)
      and every change in found.changes { is_in_force(change.new_rule, rules) }
  }

  // No past input gains, loses or changes its outcome unless the caller is told, and none is listed
  // that doesn't.
  claim if succeeds and result is :ordered(found) {
    lists_what_differs(found, rules, past, matches, fallback)
  }

  // The gentler way's answer is gentler than the other way's. Each way has only one answer.
  claim if succeeds and result is :ordered(found) and way == :gentler {
    any other: Ordering<Condition, Outcome> {
      other.way != found.way
        and is_answer_of_its_way(other, rules, trials, precedences, past_hits)
        and is_gentler_than(found, other)
    }
  }

  // An order that already works is left unchanged.
  claim if already_works(rules.size, trials, precedences) and (succeeds or not can_match_fail) {
    succeeds and result is :ordered(found) and is_unchanged(found.order) and found.moves.is_empty()
  }

  // A contradiction is real, and disappears if any one of its examples is removed.
  claim if succeeds and result is :contradiction(found) {
    is_minimal_contradiction(found.examples, rules.size, trials, precedences)
  }

  // The first example that no rule gets right is reported by itself, ahead of any larger group.
  claim if succeeds and trials.find_where(has_no_right_rule) is some(id) {
    result is :contradiction(found) and found.examples == [id]
  }

  // The precedences that it names are enough to cause it, and none of them can be spared.
  claim if succeeds and result is :contradiction(found) {
    are_to_blame(found.precedences, found.examples, rules.size, trials, precedences)
  }

  // The precedences are refused if no order could honor them, and the right ones are named.
  spec is_refused = not can_honor(rules.size, precedences)
  claim if is_refused { fails PrecedenceError }
  claim if is_refused and fails PrecedenceError.unknown_rule(id) {
    is_first_unknown(id, rules.size, precedences)
  }

  claim if is_refused and fails PrecedenceError.circular(ids) {
    is_circle(ids, rules.size, precedences)
  }

  // The only other way to fail is for `matches` to, and on a past input only if some order works.
  claim if fails {
    is_refused
      or can_example_fail
      or (can_past_fail and any order: List<Size> { works(order, rules.size, trials, precedences) })
  }

  claim if not is_refused { never (fails PrecedenceError) }

  // A failure of `matches` is never taken for "no match". It only goes unnoticed in the examples
  // after one that no rule gets right, which aren't tried.
  claim if succeeds {
    tried = if trials.find_where(has_no_right_rule) is some(id) { id + 1 } else { examples.size }
    every id in 0..tried { can_try(examples[id].input, rules, matches) }
  }

  claim if succeeds and result is :ordered(_) { not can_past_fail }

  claim terminates

  fixed = precedence_constraints(precedences, rules.size)
  var constraints = match take example_constraints(examples, rules, matches, fallback) {
    :constraints(all) => all
    :hopeless(id) => return :contradiction(Contradiction { examples: [id], precedences: [] })
  }

  // These go last, so that all of them are in force while the solver decides which examples to
  // keep.
  constraints.append(fixed)
  match solver.solve(rules.size, constraints, examples.size) {
    :order(lowered_order) => {
      matched = match_past(past, rules, matches)
      problem = Problem { constraints, example_count: examples.size, matched }
      var found = problem.ordering(way, lowered_order, rules)
      found.orphans = find_orphans(rules, matched, fallback)
      proof ordering_carries_over(
        found, way, problem, rules, trials, precedences, past_hits, fallback,
      )
      proof outcomes_carry_over(found, rules, examples, matches, fallback, past)
      :ordered(found)
    }
    :conflict(ids) => {
      found = contradiction_for(ids, examples.size)
      proof contradiction_carries_over(found, ids, constraints, rules.size, trials, precedences)
      :contradiction(found)
    }
  }
}
