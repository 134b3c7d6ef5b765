// Runs lists of thresholds through a built program in every way, and checks the answers and their
// times. An example matches half of the rules, and most of its right rules wait for one another.

import random
import ruleorder { Example, Ordering, Rule, Way, reorder }
import ./support/timing { Problem, timed }

fn matches(least: Int, amount: Int) -> Bool { amount >= least }

data World { name: Text, rules: List<Rule<Int, Int>>, examples: List<Example<Int, Int>> }

// The thresholds are 0 and up, in any order. Each is the amount of ten examples, which get its
// outcome.
fn world_of(name: Str, thresholds: [Int], outcomes: [Int]) -> World {
  World {
    name,
    rules: thresholds.map(least => Rule { condition: least, outcome: outcomes[least] }),
    examples: List.filled_by(10 * thresholds.size, id => {
      amount = id % thresholds.size
      Example<Int, Int> { input: amount, approved: outcomes[amount] }
    }),
  }
}

fn lowest_first(count: Size) -> List<Int> { List.filled_by(count, at => Int(at)) }

fn catch_all_first(count: Size) -> List<Int> { List.filled_by(count, at => (count - at) % count) }

fn parities(count: Size) -> List<Int> { List.filled_by(count, least => least % 2) }

fn gets_right(rules: [Rule<Int, Int>], example: Example<Int, Int>) -> Bool {
  rules.first_where(rule => matches(rule.condition, example.input))?.outcome == example.approved
}

fn World.order(self, way: Way, limit: Duration) -> Ordering<Int, Int> {
  answer = timed("{@name}, {way}", limit, () => reorder(@rules, @examples, [], matches, way: way))
  :ordered(found) = answer else fail Problem.wrong_answer
  if not @examples.all(example => gets_right(found.rules, example)) { fail Problem.wrong_answer }
  found
}

fn check_wrong_way_round() {
  world = world_of("1,000 the wrong way round", lowest_first(1_000), parities(1_000))
  for way in Way.all {
    found = world.order(way, 5s)
    is_right = found.order == List.filled_by(1_000, at => Size(999 - at))
      and found.moves.size == 999
      and (found.way == :raised) == (way == :raise)
    if not is_right { fail Problem.wrong_answer }
  }
}

fn check_catch_all() {
  world = world_of("a catch-all above 1,999", catch_all_first(2_000), parities(2_000))
  for way in Way.all {
    found = world.order(way, 10s)
    is_right = found.order == List.filled_by(2_000, at => Size((at + 1) % 2_000))
      and found.moves.size == (if way == :raise { 1_999 } else { 1 })
      and (found.way == :raised) == (way == :raise)
    if not is_right { fail Problem.wrong_answer }
  }
}

// Where each threshold is an example's amount, an order works just when every threshold that starts
// a run of equal outcomes comes before all of the lower ones. If a lower one came first, it would
// decide both that amount and the one below, which need different outcomes.
fn starts_a_run(least: Int, outcomes: [Int]) -> Bool {
  least == 0 or outcomes[least - 1] != outcomes[least]
}

// From the top down, each position goes to the earliest threshold with no higher start left.
fn lower_plainly(take unplaced: List<Int>, outcomes: [Int]) -> List<Int> {
  var order = List<Int>()
  while unplaced.filter(least => starts_a_run(least, outcomes)).max() is some(highest_start) {
    at = unplaced.find_where(least => least >= highest_start) else never
    order.push(unplaced.remove(at))
  }

  order + unplaced
}

// From the bottom up, each goes to the latest that starts no run, or has no lower one left.
fn raise_plainly(take unplaced: List<Int>, outcomes: [Int]) -> List<Int> {
  var order = List<Int>()
  while unplaced.min() is some(lowest) {
    at = unplaced.find_last_where(least => least == lowest or not starts_a_run(least, outcomes))
      else never
    order.push(unplaced.remove(at))
  }

  order.reversed()
}

// Many orders work here, and each way has to find its own.
fn check_three_outcomes() {
  var rng = random.new(1), shuffled = lowest_first(1_000)
  rng.shuffle(edit shuffled)
  outcomes = List.filled_by(1_000, _ => Int(rng.below(3)))
  for (name, thresholds) in [("lowest first", lowest_first(1_000)), ("shuffled", shuffled)] {
    world = world_of("three outcomes, {name}", thresholds, outcomes)
    lowered = world.order(:lower, 5s)
    raised = world.order(:raise, 5s)
    gentler = world.order(:gentler, 5s)
    is_right = lowered.rules.map(rule => rule.condition) == lower_plainly(thresholds, outcomes)
      and raised.rules.map(rule => rule.condition) == raise_plainly(thresholds, outcomes)
      and gentler == if raised.moves.size < lowered.moves.size { raised } else { lowered }
    if not is_right { fail Problem.wrong_answer }
  }
}

type Listing = lowest_first | highest_first | catch_all_first | two_swapped | evens_first | shuffled

fn Listing.thresholds(self, edit rng: random.Rng) -> List<Int> {
  var thresholds = lowest_first(1_000).reversed()
  match self {
    :lowest_first => thresholds.reverse()
    :highest_first => {}
    :catch_all_first => thresholds = catch_all_first(1_000)
    :two_swapped => thresholds.swap(100, 900)
    :evens_first => thresholds.sort_by(least => least % 2)
    :shuffled => rng.shuffle(edit thresholds)
  }

  thresholds
}

// Where neighbors have the same outcome, all but the lowest of them can go anywhere.
type Pattern = alternating | in_pairs | in_fifties | mostly_one | one_of_ten | all_different

fn Pattern.outcome(self, least: Int, edit rng: random.Rng) -> Int {
  match self {
    :alternating => least % 2
    :in_pairs => least / 2 % 2
    :in_fifties => least / 50 % 2
    :mostly_one => Int(rng.chance(0.1))
    :one_of_ten => rng.below(10)
    :all_different => least
  }
}

// The gentler way does the work of both of the others. Each amount may have its own rule's outcome,
// or that of a rule a little below it, so that some rules have to stay hidden.
fn check_every_kind() {
  var rng = random.new(1)
  for listing in Listing.all {
    for pattern in Pattern.all {
      outcomes = List.filled_by(1_000, least => pattern.outcome(least, edit rng))
      var world = world_of("{listing}, {pattern}", listing.thresholds(edit rng), outcomes)
      step = 1 + 2 * rng.below(2)
      for edit example in world.examples {
        example.input = rng.below(1_000)
        example.approved = outcomes[example.input / step * step]
      }

      _ = world.order(:gentler, 5s)
    }
  }
}

fn main() {
  check_every_kind()
  check_three_outcomes()
  check_wrong_way_round()
  check_catch_all()
}
