// Which group is reported, when the examples contradict each other in several ways.

import ruleorder { Contradiction, Example, Precedence, Rule, Way, reorder }

// Each letter is a rule, which matches the words that contain it, and is its own outcome.
fn group_for(
  letters: [Str],
  approvals: [(Str, Str)],
  precedences: [Precedence],
  way: Way,
) -> Contradiction {
  rules = letters.map(letter => Rule { condition: letter, outcome: letter })
  examples = approvals.map(((input, approved)) => Example { input, approved })
  answer = reorder(rules, examples, precedences, (letter, word) => word.contains(letter), way: way)
  :contradiction(found) = answer else panic("expected a contradiction")
  found
}

test "an input that's approved twice is reported as a pair, though three other examples clash" {
  approvals = [("de", "d"), ("de", "e"), ("ab", "a"), ("bc", "b"), ("ac", "c")]
  expect group_for(["a", "b", "c", "d", "e"], approvals, [], each(Way.all))
    == Contradiction { examples: [0, 1], precedences: [] }
}

test "two examples that clash through a precedence are reported as a pair" {
  approvals = [("ad", "a"), ("ab", "a"), ("bc", "b"), ("ac", "c")]
  precedences = [Precedence { earlier: 3, later: 2 }]
  expect group_for(["a", "b", "c", "d"], approvals, precedences, each(Way.all))
    == Contradiction { examples: [0, 3], precedences: [0] }
}

test "an example that contradicts the precedences is reported alone, though three others clash" {
  approvals = [("df", "f"), ("ab", "a"), ("bc", "b"), ("ac", "c")]
  precedences = [Precedence { earlier: 4, later: 5 }, Precedence { earlier: 3, later: 4 }]
  expect group_for(["a", "b", "c", "d", "e", "f"], approvals, precedences, each(Way.all))
    == Contradiction { examples: [0], precedences: [0, 1] }
}

// An example that matches just these two rules, each of which is its own outcome.
fn needs(earlier: Int, later: Int) -> Example<[Int; 2], Int> {
  Example { input: [earlier, later], approved: earlier }
}

test "two examples that clash through 199 precedences are reported, and not a circle of 201" {
  rules = List.filled_by(400, at => Rule<Int, Int> { condition: at, outcome: at })
  examples = [needs(0, 201)].list() + List.filled_by(200, at => needs(at, at + 1)) + [needs(200, 0)]
  precedences = List.filled_by(199, at => Precedence {
    earlier: 201 + at,
    later: if at == 198 { 200 } else { 202 + at },
  })

  expect reorder(rules, examples, precedences, (rule, input) => input.has(rule), way: each(Way.all))
    == :contradiction(Contradiction {
      examples: [0, 201],
      precedences: List.filled_by(199, id => Size(id)),
    })
}
