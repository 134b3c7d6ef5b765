#!/bin/sh
# Releases a program that says `must not panic` and calls the package, as a user would.
set -eu
. test/support/new_project.sh

# Takes the type of the outcomes, and one of them.
release_with() {
  cat > src/main.stet <<STET
must not panic

import local/ruleorder { Example, Rule, reorder }

fn main() {
  rules: List<Rule<Int, $1>> = [Rule { condition: 1, outcome: $2 }]
  examples: List<Example<Int, $1>> = [Example { input: 1, approved: $2 }]
  answer = reorder(rules, examples, [], (a, b) => a == b)
  if answer is :ordered(found) { Console.print("{found.order}") }
}
STET

  stet release
  test "$(out/main)" = "[0]"
}

release_with Int 7
release_with F64 0.5

# The same goes for a caller's own types, for lists that aren't known until it runs, for a match
# function that edits and can fail, and for every way.
cat > src/main.stet <<'STET'
must not panic

import local/ruleorder { Example, Precedence, Rule, Way, reorder }

data Price { label: Text, rate: F64 }

data EmptyPrefix {}

fn main() {
  words = Env.args().map(word => "{word}")
  rules = words.map(word => Rule { condition: word, outcome: Price { label: word, rate: 0.5 } })
  examples = rules.map(rule => Example { input: rule.condition, approved: rule.outcome })
  precedences: List<Precedence> = [Precedence { earlier: 0, later: 2 }]
  for way in Way.all {
    var was_tried = false
    answer = reorder(rules, examples, precedences, (prefix, word) => {
      if prefix.is_empty() { fail EmptyPrefix {} }
      was_tried = true
      word.starts_with(prefix)
    }, way: way, past: words)

    if was_tried and answer is :ordered(found) { Console.print("{found.order}") }
  }
}
STET

stet release
test "$(out/main a ab c | sort -u)" = "[1, 0, 2]"
