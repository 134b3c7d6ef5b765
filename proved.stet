// This file is only here for its proofs, and the package's users can't import it.

import ./ruleorder { Answer, Example, Precedence, Rule, Way, reorder }

// The claims on `reorder` are proved for the match functions that it's given. This one can stand
// for any other, since each condition is just a list of the inputs that it matches.
pub fn reorder_any_table(
  rules: [Rule<List<Int>, Int>],
  examples: [Example<Int, Int>],
  precedences: [Precedence],
  fallback: Int?,
  way: Way,
  past: [Int],
) -> Answer<List<Int>, Int> {
  reorder(rules, examples, precedences, (inputs, input) => inputs.has(input), fallback, way, past)
}

pub data Unreadable { input: Int }

// The same, for a match function that fails on some inputs of each condition.
pub fn reorder_any_failing_table(
  rules: [Rule<(List<Int>, List<Int>), Int>],
  examples: [Example<Int, Int>],
  precedences: [Precedence],
  fallback: Int?,
  way: Way,
  past: [Int],
) -> Answer<(List<Int>, List<Int>), Int> {
  reorder(rules, examples, precedences, ((matched, unreadable), input) => {
    if unreadable.has(input) { fail Unreadable { input } }
    matched.has(input)
  }, fallback, way, past)
}

// Floats stand for the outcomes that may differ from themselves, as NaN does. A user's release can
// prove the package's claims again for its own types, so they have to be true of these too.
pub fn reorder_any_table_of_floats(
  rules: [Rule<List<Int>, F64>],
  examples: [Example<Int, F64>],
  precedences: [Precedence],
  fallback: F64?,
  way: Way,
  past: [Int],
) -> Answer<List<Int>, F64> {
  reorder(rules, examples, precedences, (inputs, input) => inputs.has(input), fallback, way, past)
}
