// Compares whole answers with a slow model's, in every small world and in many random ones.

import random
import ruleorder { Example, Precedence }
import ./support/checks { Ending, check, check_ordering }
import ./support/generators {
  large_world, odd_world, random_past, random_world, retire_some, rules_with, shuffled_order,
}
import ./support/model { Search, World, all_orders }

// The low three bits say which rules match, and the fourth is the approved outcome.
fn example_from(bits: Int) -> Example<List<Size>, Int> {
  rules: List<Size> = [0, 1, 2]
  Example { input: rules.filter(rule => (bits >> rule) & 1 == 1), approved: bits >> 3 }
}

test "every world of three rules, two outcomes, two examples and up to one precedence" {
  search = Search.among(all_orders(3))
  rules = rules_with([0, each(0, 1), each(0, 1)])
  fallback: Int? = if each(true, false) { each(0, 1) } else { none }
  var precedences = List<Precedence>()
  if each(true, false) {
    precedences.push(Precedence { earlier: each(0..3), later: each(0..3) })
  }

  past = List.filled_by(8, bits => example_from(bits).input)
  for first in 0..16 {
    for second in 0..16 {
      examples = [example_from(first), example_from(second)].list()
      check(World { rules, examples, precedences, fallback, past }, search)
    }
  }
}

test "every world of three rules, some of them retired, one example and up to one precedence" {
  search = Search.among(all_orders(3))
  var rules = rules_with([0, each(0, 1), each(0, 1)])
  for rule in example_from(each(1..8)).input { rules[rule].is_retired = true }

  fallback: Int? = if each(true, false) { each(0, 1) } else { none }
  past = List.filled_by(8, bits => example_from(bits).input)
  for bits in 0..16 {
    world = World { rules, examples: [example_from(bits)], precedences: [], fallback, past }
    check(world, search)
    for earlier in 0..3 {
      for later in 0..3 {
        check(World { ..world, precedences: [Precedence { earlier, later }] }, search)
      }
    }
  }
}

test "random worlds of up to six rules" {
  rule_count = each(2..=6)
  search = Search.among(all_orders(rule_count))
  var rng = random.new(1)
  for _ in 0..1_000 { check(random_world(edit rng, rule_count), search) }
}

test "random worlds with fallbacks, unmatched or hopeless examples, and bad precedences" (
  seed: u64,
) {
  var rng = random.new(seed)
  for rule_count in 0..=6 {
    search = Search.among(all_orders(rule_count))
    for _ in 0..10 { check(odd_world(edit rng, rule_count), search) }
  }
}

test "those worlds reach each kind of answer, and have moves beside an unmatched example" {
  search = Search.among(all_orders(5))
  var rng = random.new(1), endings = List<Ending>(), moved_with_unmatched = 0
  for _ in 0..1_000 {
    world = odd_world(edit rng, 5)
    ending = check(world, search)
    endings.push(ending)
    if ending == :moved and world.examples.any(example => example.input.is_empty()) {
      moved_with_unmatched += 1
    }
  }

  for ending in Ending.all { expect endings.count(each => each == ending) >= 20 }
  expect moved_with_unmatched >= 20
}

test "random worlds with retired rules, which reach each kind of answer" {
  var rng = random.new(1), endings = List<Ending>()
  for rule_count in 1..=6 {
    search = Search.among(all_orders(rule_count))
    for _ in 0..400 {
      var world = odd_world(edit rng, rule_count)
      retire_some(edit world, edit rng)
      ending = check(world, search)
      if world.rules.any(rule => rule.is_retired) { endings.push(ending) }
    }
  }

  for ending in Ending.all { expect endings.count(each => each == ending) >= 20 }
}

test "larger worlds get the same order and moves as by placing one rule at a time" (seed: u64) {
  var rng = random.new(seed)
  world = large_world(edit rng, rng.between(7, 140), 0)
  expect check(world, :one_at_a_time) is :moved | :unchanged
}

test "larger worlds are raised as by settling one rule at a time" {
  var rng = random.new(each(0..3))
  check_ordering(large_world(edit rng, each(10, 30, 90), 0), :raised, :one_at_a_time)
}

// With two outcomes, an example often has several right rules, and some of them wait for others.
test "worlds where most examples have a choice of rules are raised in the same way" (seed: u64) {
  var rng = random.new(seed)
  rule_count = Size(rng.between(7, 16))
  hidden = shuffled_order(edit rng, rule_count)

  rules = rules_with(List.filled_by(rule_count, _ => Int(rng.below(2))))
  var world = World { rules, examples: [], precedences: [], fallback: none }
  world.examples = List.filled_by(rng.below(3 * rule_count), _ => {
    world.judged_by(hidden, rng.sample(hidden, rng.between(3, 5)))
  })

  world.past = random_past(edit rng, rule_count)
  check_ordering(world, :raised, :one_at_a_time)
}

test "a contradiction in a larger world has no example or precedence to spare" {
  var rng = random.new(each(0..10))
  expect check(large_world(edit rng, 70, 70), :one_at_a_time) == :clash
}
