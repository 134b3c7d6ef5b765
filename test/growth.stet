// Checks that ordering a list takes time that grows about as fast as the list. It compares one long
// list with many short ones, so it doesn't depend on how fast the machine is.

import ruleorder { Example, Rule, reorder }

const short = 5_000
const long = 100 * short

data TooSlow {}

// The best of three, in case the machine is busy.
fn time_to_order(rule_count: Size) -> Duration {
  rules = List.filled_by(rule_count, at => Rule<Int, Int> { condition: at, outcome: at })
  var best = 1h
  for _ in 0..3 {
    start = Clock.monotonic()
    for _ in 0..long / rule_count {
      answer = reorder(rules, List<Example<Int, Int>>(), [], (rule, input) => rule == input)
      if answer is not :ordered(_) { panic("expected an order") }
    }

    best = min(best, Clock.monotonic() - start)
  }

  best
}

fn main() {
  in_pieces = time_to_order(short)
  at_once = time_to_order(long)
  Console.print("{in_pieces.ms()} ms in short lists, and {at_once.ms()} ms in one")
  if at_once > in_pieces * 10 { fail TooSlow {} }
}
