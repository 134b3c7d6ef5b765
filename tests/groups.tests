// Which group is reported, when the examples contradict each other in several ways.

import ruleorder { Contradiction, Example, Precedence, Rule, Way, reorder }

// Each letter is a rule, which matches the words that contain it, and is its own outcome.
fn group_for(
  letters: [Str],
  approvals: [(Str, Str)],
  precedences: [Precedence],
  way: Way,
) -> Contradiction {
  rules = letters.map(letter => Rule { condition: letter, outcome: letter })
  examples = approvals.map(((input, approved)) => Example { input, approved })
  answer = reorder(rules, examples, precedences, (letter, word) => word.contains(letter), way: way)
  :contradiction(found) = answer else panic("expected a contradiction")
  found
}

test "an input that's approved twice is reported as a pair, though three other examples clash" {
  approvals = [("de", "d"), ("de", "e"), ("ab", "a"), ("bc", "b"), ("ac", "c")]
  expect group_for(["a", "b", "c", "d", "e"], approvals, [], each(Way.all))
    == Contradiction { examples: [0, 1], precedences: [] }
}
