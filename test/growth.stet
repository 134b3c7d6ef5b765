// Checks that ordering a list takes time that grows about as fast as the list. It compares one long
// list with many short ones, so it doesn't depend on how fast the machine is.

import ruleorder { Example, Precedence, Rule, reorder }
import ./support/timing { Problem }

const short = 5_000
const long = 100 * short

// The order in which the rules have to be placed. In a zigzag, each rule of the top half waits for
// one in the bottom half, as when exceptions have been added at the end of a list.
type Shape = unchanged | reversed | zigzag

fn Shape.precedences(self, rule_count: Size) -> List<Precedence> {
  half = rule_count / 2
  match self {
    :unchanged => []
    :reversed => List.filled_by(rule_count - 1, at => Precedence { earlier: at + 1, later: at })
    :zigzag => List.filled_by(half, at => Precedence { earlier: half + at, later: at })
  }
}

// The best of three, in case the machine is busy.
fn time_to_order(rule_count: Size, shape: Shape) -> Duration {
  rules = List.filled_by(rule_count, at => Rule<Int, Int> { condition: at, outcome: at })
  precedences = shape.precedences(rule_count)
  var best = 1h
  for _ in 0..3 {
    start = Clock.monotonic()
    for _ in 0..long / rule_count {
      answer = reorder(rules, List<Example<Int, Int>>(), precedences, (_, _) => false)
      if answer is not :ordered(_) { panic("expected an order") }
    }

    best = min(best, Clock.monotonic() - start)
  }

  best
}

fn main() {
  var is_too_slow = false
  for shape in Shape.all {
    in_pieces = time_to_order(short, shape)
    at_once = time_to_order(long, shape)
    Console.print("{shape}: {in_pieces.ms()} ms in short lists, and {at_once.ms()} ms in one")
    if at_once > in_pieces * 8 { is_too_slow = true }
  }

  if is_too_slow { fail Problem.too_slow }
}
