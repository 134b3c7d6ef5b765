// Runs large contradictions through a built program in every way, and checks their groups and
// times.

import random
import ruleorder { Contradiction, Example, Precedence, Rule, Way, reorder }
import ./support/timing { Problem, timed }

// A rule's condition is its number, and an input lists the numbers of the rules that match it.
data World {
  name: Text,
  rules: List<Rule<i32, Int>>,
  examples: List<Example<List<i32>, Int>>,
  precedences: List<Precedence> = [],
}

fn World.contradiction(self, way: Way) -> Contradiction {
  answer = timed("{@name}, {way}", 5s, () => {
    reorder(@rules, @examples, @precedences, (rule, input) => input.has(rule), way: way)
  })

  :contradiction(found) = answer else fail Problem.wrong_answer
  found
}

fn World.check(self, group_size: Size) {
  found = Way.all.map(way => @contradiction(way))
  if found.any(each => each != found[0]) or found[0].examples.size != group_size {
    fail Problem.wrong_answer
  }
}

// The rules are numbered in an order that works, and then shuffled.
fn shuffled_rules(outcomes: [Int], edit rng: random.Rng) -> List<Rule<i32, Int>> {
  var rules =
    List.filled_by(outcomes.size, at => Rule { condition: i32(at), outcome: outcomes[at] })
  rng.shuffle(edit rules)
  rules
}

// The first input is approved twice, and five other examples have the wrong outcome.
fn buried_pair(edit rng: random.Rng) -> World {
  outcomes = List.filled_by(1_000, _ => Int(rng.below(2)))
  numbers = List.filled_by(1_000, at => i32(at))
  var examples = List<Example<List<i32>, Int>>()
  while examples.size < 10_000 {
    input = rng.sample(numbers, 12).sorted()
    approved = outcomes[input[0]]
    if input.any(rule => outcomes[rule] != approved) { examples.push(Example { input, approved }) }
  }

  examples[1] = examples[0]
  for id in [1, 1_000, 3_000, 5_000, 7_000, 9_000] {
    examples[id].approved = 1 - examples[id].approved
  }

  World { name: "a pair among other mistakes", rules: shuffled_rules(outcomes, edit rng), examples }
}

// The first 2,000 examples go round all of the rules. Each of the others repeats a step of that,
// with some more rules that would get it right.
fn long_circle(extra_count: Size, edit rng: random.Rng) -> World {
  examples = List.filled_by(20_000, id => {
    step = if id < 2_000 { id } else { rng.below(1_999) }
    var input: List<i32> = [i32(step), i32((step + 1) % 2_000)]
    if id >= 2_000 {
      for _ in 0..extra_count { input.push(i32(2 * rng.below(1_000) + step % 2)) }
    }

    Example<List<i32>, Int> { input, approved: step % 2 }
  })

  rules = shuffled_rules(List.filled_by(2_000, number => number % 2), edit rng)
  World { name: "a circle of 2,000, with up to {2 + extra_count} matches", rules, examples }
}

// Every other step of the circle is a precedence, in place of the examples that had it.
fn World.fix_odd_steps(edit self) {
  var positions = List.filled(@rules.size, 0)
  for at, rule in @rules { positions[rule.condition] = at }

  @name += " and 1,000 precedences"
  @examples.retain(example => example.approved == 0)
  @precedences = List.filled_by(1_000, at => Precedence {
    earlier: positions[2 * at + 1],
    later: positions[(2 * at + 2) % 2_000],
  })
}

// No two examples clash, so all of them are searched for a pair, and the last three are the group.
// The precedences fix the whole order of the other rules, so each example holds back most of them.
fn circle_of_three(rule_count: Size, example_count: Size, edit rng: random.Rng) -> World {
  outcomes = List.filled_by(rule_count + 3, number => if number < 3 { number } else { number % 2 })
  var examples = List.filled_by(example_count, _ => {
    input = List.filled_by(4, _ => i32(3 + rng.below(rule_count))).sorted()
    Example { approved: outcomes[input[0]], input }
  })

  for step in 0..3 {
    examples.push(Example { input: [i32(step), i32((step + 1) % 3)], approved: step })
  }

  World {
    name: "a circle of three, among {rule_count} rules and {example_count} examples",
    rules: List.filled_by(outcomes.size, at => Rule { condition: i32(at), outcome: outcomes[at] }),
    examples,
    precedences: List.filled_by(rule_count - 1, at => Precedence {
      earlier: 3 + at,
      later: 4 + at,
    }),
  }
}

fn main() {
  var rng = random.new(1)
  for _ in 0..4 { buried_pair(edit rng).check(2) }

  for extra_count in [Size(1), 0, 3, 6] {
    var world = long_circle(extra_count, edit rng)
    world.check(2_000)
    rng.shuffle(edit world.examples)
    world.fix_odd_steps()
    world.check(1_000)
  }

  circle_of_three(2_000, 20_000, edit rng).check(3)
  circle_of_three(20, 300_000, edit rng).check(3)
}
