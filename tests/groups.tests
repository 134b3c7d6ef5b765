// Which group is reported, when the examples contradict each other in several ways.

import random
import ruleorder { Contradiction, Example, Precedence, Rule, Way, reorder }
import ./support/checks { answer_for, check, check_contradiction }
import ./support/generators { crowded_world, precedences_from, shuffled_order, tangled_world }
import ./support/model { World }

// Each letter is a rule, which matches the words that contain it, and is its own outcome.
fn group_for(
  letters: [Str],
  approvals: [(Str, Str)],
  precedences: [Precedence],
  way: Way,
  fallback: Str? = none,
) -> Contradiction {
  rules = letters.map(letter => Rule { condition: letter, outcome: letter })
  examples = approvals.map(((input, approved)) => Example { input, approved })
  answer =
    reorder(rules, examples, precedences, (letter, word) => word.contains(letter), fallback, way)
  :contradiction(found) = answer else panic("expected a contradiction")
  found
}

test "an example that no rule gets right is reported alone, ahead of any larger group" {
  // The fallback doesn't help, since a rule matches.
  approvals = [("d", "c"), ("ac", "c"), ("ac", "a")]
  expect group_for(["a", "b", "c", "d"], approvals, [], each(Way.all), fallback: "c")
    == Contradiction { examples: [0], precedences: [] }
}

test "one input with two approved outcomes is reported as a pair, and not by a long way round" {
  approvals = [("ae", "a"), ("ab", "a"), ("bc", "b"), ("cd", "c"), ("de", "d"), ("ae", "e")]
  expect group_for(["a", "b", "c", "d", "e"], approvals, [], each(Way.all))
    == Contradiction { examples: [0, 5], precedences: [] }
}

test "an input that's approved twice is reported as a pair, though three other examples clash" {
  approvals = [("de", "d"), ("de", "e"), ("ab", "a"), ("bc", "b"), ("ac", "c")]
  expect group_for(["a", "b", "c", "d", "e"], approvals, [], each(Way.all))
    == Contradiction { examples: [0, 1], precedences: [] }
}

test "two examples that clash through a precedence are reported as a pair" {
  approvals = [("ad", "a"), ("ab", "a"), ("bc", "b"), ("ac", "c")]
  precedences = [Precedence { earlier: 3, later: 2 }]
  expect group_for(["a", "b", "c", "d"], approvals, precedences, each(Way.all))
    == Contradiction { examples: [0, 3], precedences: [0] }
}

test "an example that contradicts the precedences is reported alone, though three others clash" {
  approvals = [("df", "f"), ("ab", "a"), ("bc", "b"), ("ac", "c")]
  precedences = [Precedence { earlier: 4, later: 5 }, Precedence { earlier: 3, later: 4 }]
  expect group_for(["a", "b", "c", "d", "e", "f"], approvals, precedences, each(Way.all))
    == Contradiction { examples: [0], precedences: [0, 1] }
}

// An example that matches just these two rules, each of which is its own outcome.
fn needs(earlier: Int, later: Int) -> Example<[Int; 2], Int> {
  Example { input: [earlier, later], approved: earlier }
}

test "two examples that clash through 199 precedences are reported, and not a circle of 201" {
  rules = List.filled_by(400, at => Rule<Int, Int> { condition: at, outcome: at })
  examples = [needs(0, 201)].list() + List.filled_by(200, at => needs(at, at + 1)) + [needs(200, 0)]
  precedences = List.filled_by(199, at => Precedence {
    earlier: 201 + at,
    later: if at == 198 { 200 } else { 202 + at },
  })

  expect reorder(rules, examples, precedences, (rule, input) => input.has(rule), way: each(Way.all))
    == :contradiction(Contradiction {
      examples: [0, 201],
      precedences: List.filled_by(199, id => Size(id)),
    })
}

// Hides a group that can't be satisfied among the examples, and expects to hear of none larger.
fn check_with_hidden_group(
  take world: World,
  group: [Example<List<Size>, Int>],
  edit rng: random.Rng,
) {
  for example in group {
    world.examples.insert(rng.below(world.examples.size + 1), example)
  }

  :contradiction(found) = answer_for(world, :lower) else panic("expected a contradiction")
  check_contradiction(world, found, :one_at_a_time)
  expect found.examples.size <= group.size
}

test "a mistake that clashes with one other example is reported with at most one" (seed: u64) {
  var rng = random.new(seed)
  (world, hidden) = crowded_world(edit rng)

  // Any number of rules would get each of the two right.
  at = rng.below(39)
  right = world.judged_by(hidden, hidden[at..at + 2] + rng.sample(hidden, rng.below(12)))
  mistake = Example { ..right, approved: 1 - right.approved }
  check_with_hidden_group(world, [right, mistake], edit rng)
}

test "a mistake that closes a short circle is reported in no larger a group" (seed: u64) {
  var rng = random.new(seed)
  (world, hidden) = crowded_world(edit rng)

  // Each of these rules has to beat the next, and the mistake is that the last beats the first.
  size = 2 * rng.between(1, 3)
  start = rng.below(10)
  stride = 1 + 2 * rng.below(3)
  circle = List.filled_by(size, at => hidden[start + at * stride])
  group = List.filled_by(size, at => Example<List<Size>, Int> {
    input: [circle[at], circle[(at + 1) % size]],
    approved: world.rules[circle[at]].outcome,
  })

  check_with_hidden_group(world, group, edit rng)
}

// Returns the size of the group.
fn check_for_bad_pair(world: World) -> Size {
  expect check(world, :one_at_a_time) == :clash
  :contradiction(found) = answer_for(world, :lower) else panic("expected a contradiction")
  expect (found.examples.size <= 2) == world.has_bad_pair()
  found.examples.size
}

test "if two examples contradict each other, the group has two, whatever else is wrong" {
  var rng = random.new(each(0..4))
  sizes = List.filled_by(500, _ => check_for_bad_pair(tangled_world(edit rng)))
  for size in 2..=3 { expect sizes.count(each => each == size) >= 50 }
}

test "a group also has at most two if one or two examples contradict the precedences" {
  var rng = random.new(each(0..4)), sizes = List<Size>(), hidden_count = 0
  for _ in 0..1_500 {
    var world = tangled_world(edit rng)
    had_bad_pair = world.has_bad_pair()

    // The precedences agree with a shuffled order, and leave the circle's rules alone.
    hidden = shuffled_order(edit rng, world.rules.size - 3)
    count = rng.below(hidden.size + 1)
    world.precedences = precedences_from(edit rng, hidden, count, reach: 2)

    size = check_for_bad_pair(world)
    sizes.push(size)
    if size == 2 and not had_bad_pair { hidden_count += 1 }
  }

  for size in 1..=3 { expect sizes.count(each => each == size) >= 30 }
  expect hidden_count >= 10
}
