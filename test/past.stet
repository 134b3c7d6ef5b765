// Runs 2,000 rules, 20,000 examples and 100,000 past inputs through a built program in every way,
// with no rule retired and then with a third of them. It checks that each order works and lists the
// right past inputs, and that it took under five seconds.

import random
import ruleorder { Change, Example, Ordering, Orphan, Rule, Way, reorder }
import ./support/timing { Problem, timed }

const rule_count = 2_000

// A rule's condition is its own position, and an input lists the rules that match it.
type Input = [i32; 4]

fn matches(rule: i32, input: Input) -> Bool {
  rule == input[0] or rule == input[1] or rule == input[2] or rule == input[3]
}

// The examples agree with a hidden order, in which each input's rules are within `reach` of one
// another. A short reach makes long chains, and with few outcomes, an example has a choice of
// rules.
table Shape         | is_shuffled: Bool | reach: Size | outcome_count: Size {
  scattered         | true              | 2_000       | 20
  scattered_choices | true              | 2_000       | 2
  chained_choices   | true              | 12          | 2
  reversed          | false             | 4           | 2_000
  reversed_choices  | false             | 8           | 2
}

data World {
  rules: List<Rule<i32, Int>>,
  examples: List<Example<Input, Int>>,
  past: List<Input>,
  fallback: Int? = none,
}

// Its rules are in the hidden order.
fn Shape.random_input(self, hidden: [i32], edit rng: random.Rng) -> Input {
  start = rng.below(rule_count - @reach + 1)
  picks = List.filled_by(4, _ => start + rng.below(@reach)).sorted()
  [hidden[picks[0]], hidden[picks[1]], hidden[picks[2]], hidden[picks[3]]]
}

fn Shape.world(self) -> World {
  var rng = random.new(1), hidden = List.filled_by(rule_count, at => i32(rule_count - 1 - at))
  if @is_shuffled { rng.shuffle(edit hidden) }

  rules = List.filled_by(rule_count, at => Rule<i32, Int> {
    condition: i32(at),
    outcome: rng.below(@outcome_count),
  })

  examples = List.filled_by(20_000, _ => {
    input = @random_input(hidden, edit rng)
    Example { input, approved: rules[input[0]].outcome }
  })

  World { rules, examples, past: List.filled_by(100_000, _ => @random_input(hidden, edit rng)) }
}

// The examples still agree with the hidden order.
fn World.retire_a_third(edit self) {
  for at in 0..rule_count by 3 { @rules[at].is_retired = true }

  @fallback = 0
  for edit example in @examples {
    next = example.input.first_where(rule => not @rules[rule].is_retired)
    example.approved = if next is some(rule) { @rules[rule].outcome } else { 0 }
  }
}

fn World.new_rule(self, input: Input, positions: [Size]) -> Size? {
  in_force = input.filter(rule => not @rules[rule].is_retired)
  Size(try in_force.min_by(rule => positions[rule]))
}

fn World.new_outcome(self, input: Input, positions: [Size]) -> Int? {
  rule = @new_rule(input, positions) else return @fallback
  @rules[rule].outcome
}

fn World.is_right(self, found: Ordering<i32, Int>) -> Bool {
  before = List.filled_by(rule_count, at => Size(at))
  after: List<Size> = before.map(rule => found.order.find(rule) else panic("a rule was lost"))
  var changes = List<Change>(), orphans = List<Orphan>()
  for id, input in @past {
    old_rule = Size(input.min() else never)
    if @new_outcome(input, after) == @rules[old_rule].outcome { continue }
    if @new_rule(input, after) is some(new_rule) {
      changes.push(Change { input: id, old_rule, new_rule })
    } else {
      orphans.push(Orphan { input: id, old_rule })
    }
  }

  found.changes == changes
    and found.orphans == orphans
    and @examples.all(each => @new_outcome(each.input, after) == each.approved)
}

fn World.check(self, name: Str) {
  for way in Way.all {
    answer = timed("{name}, {way}", 5s, () => {
      reorder(@rules, @examples, [], matches, @fallback, way, @past)
    })

    if not (answer is :ordered(found) and @is_right(found)) { fail Problem.wrong_answer }
  }
}

fn main() {
  for shape in Shape.all {
    var world = shape.world()
    world.check("{shape}")
    world.retire_a_third()
    world.check("{shape} with retired rules")
  }
}
