// Runs large contradictions through a built program in every way, and checks their groups and
// times.

import random
import ruleorder { Contradiction, Example, Precedence, Rule, Way, reorder }

// A rule's condition is its number, and an input lists the numbers of the rules that match it.
data World {
  name: Text,
  rules: List<Rule<i32, Int>>,
  examples: List<Example<List<i32>, Int>>,
  precedences: List<Precedence> = [],
}

type Problem = wrong_answer | too_slow

fn World.contradiction(self, way: Way) -> Contradiction {
  start = Clock.monotonic()
  answer = reorder(@rules, @examples, @precedences, (rule, input) => input.has(rule), way: way)
  time = Clock.monotonic() - start
  Console.print("{@name}, {way}: {time.ms()} ms")
  if time >= 5s { fail Problem.too_slow }

  :contradiction(found) = answer else fail Problem.wrong_answer
  found
}

fn World.check(self, group_size: Size) {
  found = Way.all.map(way => @contradiction(way))
  if found.any(each => each != found[0]) or found[0].examples.size != group_size {
    fail Problem.wrong_answer
  }
}

// The rules are numbered in an order that works, and then shuffled.
fn shuffled_rules(outcomes: [Int], edit rng: random.Rng) -> List<Rule<i32, Int>> {
  var rules =
    List.filled_by(outcomes.size, at => Rule { condition: i32(at), outcome: outcomes[at] })
  rng.shuffle(edit rules)
  rules
}

// The first input is approved twice, and five other examples have the wrong outcome.
fn buried_pair(edit rng: random.Rng) -> World {
  outcomes = List.filled_by(1_000, _ => Int(rng.below(2)))
  numbers = List.filled_by(1_000, at => i32(at))
  var examples = List<Example<List<i32>, Int>>()
  while examples.size < 10_000 {
    input = rng.sample(numbers, 12).sorted()
    approved = outcomes[input[0]]
    if input.any(rule => outcomes[rule] != approved) { examples.push(Example { input, approved }) }
  }

  examples[1] = examples[0]
  for id in [1, 1_000, 3_000, 5_000, 7_000, 9_000] {
    examples[id].approved = 1 - examples[id].approved
  }

  World { name: "a pair among other mistakes", rules: shuffled_rules(outcomes, edit rng), examples }
}

fn main() {
  var rng = random.new(1)
  for _ in 0..4 { buried_pair(edit rng).check(2) }
}
