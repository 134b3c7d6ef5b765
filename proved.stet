// This file is only here for its proofs, and the package's users can't import it.

import ./ruleorder { Answer, Example, Precedence, Rule, reorder }

// The claims on `reorder` are proved for the match functions that it's given. This one can stand
// for any other, since each condition is just a list of the inputs that it matches.
pub fn reorder_any_table(
  rules: [Rule<List<Int>, Int>],
  examples: [Example<Int, Int>],
  precedences: [Precedence],
  fallback: Int?,
) -> Answer<List<Int>, Int> {
  reorder(rules, examples, precedences, (inputs, input) => inputs.has(input), fallback)
}
