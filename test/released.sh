#!/bin/sh
# Releases a program that says `must not panic` and calls the package, as a user would.
set -eu

package=$PWD
project=$(mktemp -d)
trap 'rm -rf "$project"' EXIT
stet new "$project/user" tool empty
cd "$project/user"
stet add "$package" local/ruleorder
rm -f src/main.tests

# Takes the type of the outcomes, and one of them.
release_with() {
  cat > src/main.stet <<STET
must not panic

import local/ruleorder { Example, Rule, reorder }

fn main() {
  rules: List<Rule<Int, $1>> = [Rule { condition: 1, outcome: $2 }]
  examples: List<Example<Int, $1>> = [Example { input: 1, approved: $2 }]
  answer = reorder(rules, examples, [], (a, b) => a == b)
  if answer is :ordered(found) { Console.print("{found.order}") }
}
STET

  stet release
  test "$(out/main)" = "[0]"
}

release_with Int 7
release_with F64 0.5
