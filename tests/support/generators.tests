// Random worlds, each of a kind that reaches some part of the package.

import random
import ruleorder { Example, Precedence, Rule }
import ./model { World }

pub fn rules_with(outcomes: [Int]) -> List<Rule<Size, Int>> {
  List.filled_by(outcomes.size, at => Rule { condition: Size(at), outcome: outcomes[at] })
}

pub fn shuffled_order(edit rng: random.Rng, rule_count: Size) -> List<Size> {
  var order = List.filled_by(rule_count, at => Size(at))
  rng.shuffle(edit order)
  order
}

// Precedences that the order honors, each between two rules that are at most `reach` apart in it.
pub fn precedences_from(
  edit rng: random.Rng,
  order: [Size],
  count: Size,
  reach: Size = Size.largest(),
) -> List<Precedence> {
  List.filled_by(count, _ => {
    at = rng.below(order.size - 1)
    later_at = rng.between(at + 1, min(at + reach, order.size - 1))
    Precedence { earlier: order[at], later: order[later_at] }
  })
}

pub fn random_past(edit rng: random.Rng, rule_count: Size) -> List<List<Size>> {
  List.filled_by(rng.below(2 * rule_count), _ => {
    List.filled_by(rng.below(5), _ => Size(rng.below(rule_count)))
  })
}

// An example is approved as one of its rules would judge it, or else most worlds would end at a
// contradiction of one.
pub fn random_world(edit rng: random.Rng, rule_count: Size) -> World {
  rules = rules_with(List.filled_by(rule_count, _ => Int(rng.below(4))))
  examples = List.filled_by(rng.below(12), _ => {
    input = List.filled_by(2 + rng.below(2), _ => Size(rng.below(rule_count)))
    Example { approved: rules[input[0]].outcome, input }
  })

  precedences = List.filled_by(rng.below(4), _ => {
    earlier = rng.below(rule_count)
    Precedence { earlier, later: (earlier + 1 + rng.below(rule_count - 1)) % rule_count }
  })

  World { rules, examples, precedences, fallback: none, past: random_past(edit rng, rule_count) }
}

// Most of its examples could be right, so that a fallback often has a part in a working order.
pub fn odd_world(edit rng: random.Rng, rule_count: Size) -> World {
  var world = if rule_count >= 2 {
    random_world(edit rng, rule_count)
  } else {
    rules = rules_with(List.filled(rule_count, 0))
    World { rules, examples: [], precedences: [], fallback: none }
  }

  if rng.chance(0.75) { world.fallback = Int(rng.below(4)) }
  for _ in 0..rng.below(4) {
    input = List.filled_by(rng.below(min(rule_count, 2) + 1), _ => Size(rng.below(rule_count)))
    usual = if input.first() is some(rule) {
      world.rules[rule].outcome
    } else {
      world.fallback else 0
    }

    approved = if rng.chance(0.2) { rng.below(4) } else { usual }
    world.examples.insert(rng.below(world.examples.size + 1), Example { input, approved })
  }

  // One of these may name the same rule twice, or a position just outside the list.
  while rng.chance(0.15) {
    precedence = Precedence {
      earlier: rng.between(-1, rule_count),
      later: rng.between(-1, rule_count),
    }

    world.precedences.insert(rng.below(world.precedences.size + 1), precedence)
  }

  world
}

// Retires about a third of the rules. Most of the examples that they matched are approved again, as
// the next rule in their input would judge them, or else few worlds would have an order.
pub fn retire_some(edit world: World, edit rng: random.Rng) {
  for edit rule in world.rules { rule.is_retired = rng.chance(0.3) }

  if world.fallback is none and rng.chance(0.5) { world.fallback = Int(rng.below(4)) }
  for edit example in world.examples {
    if rng.chance(0.05) { continue }
    next = example.input.first_where(rule => not world.rules[rule].is_retired)
    example.approved = if next is some(rule) {
      world.rules[rule].outcome
    } else {
      world.fallback else 0
    }
  }
}

// The examples and precedences agree with one shuffled order, apart from a few strays.
pub fn large_world(edit rng: random.Rng, rule_count: Size, stray_count: Size) -> World {
  rules = rules_with(List.filled_by(rule_count, _ => Int(rng.below(8))))
  hidden = shuffled_order(edit rng, rule_count)

  var examples = List.filled_by(2 * rule_count, _ => {
    input = rng.sample(hidden, rng.below(4))
    first = hidden.first_where(rule => input.has(rule)) else return Example { input, approved: 0 }
    Example { input, approved: rules[first].outcome }
  })

  precedences = precedences_from(edit rng, hidden, rule_count / 2)
  for _ in 0..stray_count {
    input = rng.sample(hidden, 2)
    examples.push(Example { approved: rules[input[0]].outcome, input })
  }

  World { rules, examples, precedences, fallback: 0, past: random_past(edit rng, rule_count) }
}

// A world that has a working order, which is returned too. It has so many examples that a mistake
// among them is in many contradictions, most of them long.
pub fn crowded_world(edit rng: random.Rng) -> (World, List<Size>) {
  hidden = shuffled_order(edit rng, 40)

  // Neighbors in that order disagree.
  outcomes = List.filled_by(40, rule => (hidden.find(Size(rule)) else 0) % 2)
  var world = World { rules: rules_with(outcomes), examples: [], precedences: [], fallback: none }
  world.examples =
    List.filled_by(300, _ => world.judged_by(hidden, rng.sample(hidden, rng.between(2, 5))))
  world.precedences = precedences_from(edit rng, hidden, rng.below(10))
  (world, hidden)
}

// A few examples that needn't agree at all, and then a circle of three. The solver gives up on the
// earlier ones first, so the circle is the first contradiction that it finds.
pub fn tangled_world(edit rng: random.Rng) -> World {
  rule_count = Size(rng.between(3, 8))
  outcome_count = rng.between(2, 4)
  outcomes = List.filled_by(rule_count, _ => Int(rng.below(outcome_count)))
  var world = World {
    rules: rules_with(outcomes + [7, 8, 9]),
    examples: [],
    precedences: [],
    fallback: 0,
  }

  numbers = List.filled_by(rule_count, at => Size(at))
  for _ in 0..rng.below(10) {
    input = rng.sample(numbers, rng.below(min(rule_count, 5) + 1))
    approved = if input.first() is some(rule) { outcomes[rule] } else { 0 }
    world.examples.push(Example { input, approved })
  }

  for at in 0..3 {
    input = [Size(rule_count + at), Size(rule_count + (at + 1) % 3)]
    world.examples.push(Example { input, approved: 7 + at })
  }

  world
}
