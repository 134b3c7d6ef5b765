#!/bin/sh
# Adds the package to a new project, as a user would. That proves its claims for a match function
# that the project's own proofs don't see, and counts what could panic or run forever.
set -eu
. test/support/new_project.sh

if grep -E 'panic|unproved|may not terminate' "$added"; then exit 1; fi

# A user's build has to prove the package's `proved require`s. It mustn't need the claims that
# suppose a well-behaved match function, so this one edits, uses a port and can fail.
cat > src/main.stet <<'STET'
import local/ruleorder { Example, Rule, reorder }

data EmptyPrefix {}

fn main() {
  rules: List<Rule<Text, F64>> = [
    Rule { condition: "/admin", outcome: 1.0 },
    Rule { condition: "/admin/help", outcome: 2.0 },
  ]

  examples: List<Example<Text, F64>> = [Example { input: "/admin/help/faq", approved: 2.0 }]
  var tried = List<Text>()
  answer = reorder(rules, examples, [], (prefix, path) => {
    if prefix.is_empty() { fail EmptyPrefix {} }
    tried.push(prefix)
    Log.line("trying a rule")
    path.starts_with(prefix)
  })

  past: List<Text> = ["/admin/help/contact", "/blog"]
  gentler = reorder(rules, examples, [], (prefix, path) => {
    if prefix.is_empty() { fail EmptyPrefix {} }
    Log.line("trying a rule again")
    path.starts_with(prefix)
  }, way: :gentler, past: past)

  if not (gentler is :ordered(chosen) and chosen.changes.size == 1) { panic("expected a change") }

  if answer is :ordered(found) { Console.print("{found.order} after {tried.size} calls") }
}
STET

stet prove
test "$(stet run src/main.stet)" = "[1, 0] after 2 calls"
