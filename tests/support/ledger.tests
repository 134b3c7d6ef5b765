// A bookkeeper's rules, where AMAZON hides KINDLE from far above it.

import ruleorder { Answer, Change, Example, Ordering, Precedence, Rule, Way, reorder }

pub data Ledger {
  rules: List<Rule<Text, Text>> = [
    Rule { condition: "AMAZON", outcome: "supplies" },
    Rule { condition: "FEE", outcome: "bank" },
    Rule { condition: "RAIL", outcome: "travel" },
    Rule { condition: "KINDLE", outcome: "books" },
  ],
  examples: List<Example<Text, Text>> = [Example { input: "AMAZON KINDLE", approved: "books" }],
  precedences: List<Precedence> = [],
  fallback: Text? = none,
  past: List<Text> = ["AMAZON FEE", "AMAZON KINDLE 2", "RAIL FEE", "CASH"],
}

pub fn is_in(word: Text, payment: Text) -> Bool { payment.contains(word) }

pub fn Ledger.answer<E>(
  self,
  way: Way,
  matches: fn(Text, Text) -> Bool fails E,
) -> Answer<Text, Text> {
  reorder(@rules, @examples, @precedences, matches, @fallback, way, @past)
}

pub fn Ledger.ordering(self, way: Way) -> Ordering<Text, Text> {
  :ordered(found) = @answer(way, is_in) else panic("expected an order")
  found
}

pub fn change(input: Size, old_rule: Size, new_rule: Size) -> Change {
  Change { input, old_rule, new_rule }
}
