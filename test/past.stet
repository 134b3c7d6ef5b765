// Runs 2,000 rules, 20,000 examples and 100,000 past inputs through a built program in every way.
// It checks that each order works and lists the right changes, and that it took under five seconds.

import random
import ruleorder { Change, Example, Ordering, Rule, Way, reorder }

const rule_count = 2_000

// A rule's condition is its own position, and an input lists the rules that match it.
type Input = [i32; 4]

fn matches(rule: i32, input: Input) -> Bool {
  rule == input[0] or rule == input[1] or rule == input[2] or rule == input[3]
}

// The examples agree with a hidden order, in which each input's rules are within `reach` of one
// another. A short reach makes long chains, and with few outcomes, an example has a choice of
// rules.
table Shape         | is_shuffled: Bool | reach: Size | outcome_count: Size {
  scattered         | true              | 2_000       | 20
  scattered_choices | true              | 2_000       | 2
  chained_choices   | true              | 12          | 2
  reversed          | false             | 4           | 2_000
  reversed_choices  | false             | 8           | 2
}

data World { rules: List<Rule<i32, Int>>, examples: List<Example<Input, Int>>, past: List<Input> }

// Its rules are in the hidden order.
fn Shape.random_input(self, hidden: [i32], edit rng: random.Rng) -> Input {
  start = rng.below(rule_count - @reach + 1)
  picks = List.filled_by(4, _ => start + rng.below(@reach)).sorted()
  [hidden[picks[0]], hidden[picks[1]], hidden[picks[2]], hidden[picks[3]]]
}

fn Shape.world(self) -> World {
  var rng = random.new(1), hidden = List.filled_by(rule_count, at => i32(rule_count - 1 - at))
  if @is_shuffled { rng.shuffle(edit hidden) }

  rules = List.filled_by(rule_count, at => Rule<i32, Int> {
    condition: i32(at),
    outcome: rng.below(@outcome_count),
  })

  examples = List.filled_by(20_000, _ => {
    input = @random_input(hidden, edit rng)
    Example { input, approved: rules[input[0]].outcome }
  })

  World { rules, examples, past: List.filled_by(100_000, _ => @random_input(hidden, edit rng)) }
}

fn first_match(input: Input, positions: [Size]) -> Size {
  Size(input.min_by(rule => positions[rule]) else never)
}

fn World.is_right(self, found: Ordering<i32, Int>) -> Bool {
  before = List.filled_by(rule_count, at => Size(at))
  after: List<Size> = before.map(rule => found.order.find(rule) else panic("a rule was lost"))
  var changes = List<Change>()
  for id, input in @past {
    old_rule = first_match(input, before)
    new_rule = first_match(input, after)
    if @rules[old_rule].outcome != @rules[new_rule].outcome {
      changes.push(Change { input: id, old_rule, new_rule })
    }
  }

  found.changes == changes
    and @examples.all(each => @rules[first_match(each.input, after)].outcome == each.approved)
}

type Problem = wrong_answer | too_slow

fn main() {
  for shape in Shape.all {
    world = shape.world()
    for way in Way.all {
      start = Clock.monotonic()
      answer = reorder(world.rules, world.examples, [], matches, way: way, past: world.past)
      time = Clock.monotonic() - start
      Console.print("{shape}, {way}: {time.ms()} ms")
      if not (answer is :ordered(found) and world.is_right(found)) { fail Problem.wrong_answer }
      if time >= 5s { fail Problem.too_slow }
    }
  }
}
