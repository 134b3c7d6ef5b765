// A program that uses the package. A bookkeeper files each payment under the first rule whose word
// is in its description, and has corrected a few by hand.

import ruleorder { Change, Example, Precedence, Rule, Way, reorder }

type Account = meals | travel | software | refunds

const past_payments: List<Text> = ["UBER REFUND", "UBER EATS 0412", "CLOUD REFUND", "RAIL PASS"]

fn is_in(word: Text, payment: Text) -> Bool { payment.contains(word) }

fn print_answer(
  rules: [Rule<Text, Account>],
  examples: [Example<Text, Account>],
  precedences: [Precedence],
  way: Way,
) {
  match reorder(rules, examples, precedences, is_in, way: way, past: past_payments) {
    :ordered(found) => {
      Console.print("New order, {found.way}: {found.rules.map(rule => rule.condition).join(", ")}")
      for move in found.moves {
        word = rules[move.from].condition
        Console.print("The rule for {word} moved from position {move.from} to {move.to}, because:")
        for id in move.examples { print_example(examples[id]) }
        for id in move.precedences { print_precedence(precedences[id], rules) }
      }

      for change in found.changes { print_change(change, rules) }
    }
    :contradiction(found) => {
      Console.print("No order satisfies all of these:")
      for id in found.examples { print_example(examples[id]) }
      for id in found.precedences { print_precedence(precedences[id], rules) }
    }
  }
}

fn print_example(example: Example<Text, Account>) {
  Console.print("  \"{example.input}\" belongs in {example.approved}")
}

fn print_precedence(precedence: Precedence, rules: [Rule<Text, Account>]) {
  Precedence { earlier, later } = precedence
  Console.print("  {rules[earlier].condition} has to come before {rules[later].condition}")
}

fn print_change(change: Change, rules: [Rule<Text, Account>]) {
  Change { input, old_rule, new_rule } = change
  accounts = "from {rules[old_rule].outcome} to {rules[new_rule].outcome}"
  Console.print("The past payment \"{past_payments[input]}\" changes {accounts}")
}

fn main() {
  rules: List<Rule<Text, Account>> = [
    Rule { condition: "UBER", outcome: :travel },
    Rule { condition: "CLOUD", outcome: :software },
    Rule { condition: "RAIL", outcome: :travel },
    Rule { condition: "REFUND", outcome: :refunds },
    Rule { condition: "EATS", outcome: :meals },
  ]

  var examples: List<Example<Text, Account>> = [
    Example { input: "UBER TRIP", approved: :travel },
    Example { input: "UBER EATS", approved: :meals },
    Example { input: "CLOUD HOSTING", approved: :software },
  ]

  precedences = [Precedence { earlier: 3, later: 1 }]
  print_answer(rules, examples, precedences, :lower)

  // UBER sank below REFUND on its way past EATS, which refiled a payment that nobody had corrected.
  Console.print("\nThe gentler way:")
  print_answer(rules, examples, precedences, :gentler)

  // Any two of UBER EATS and these can be satisfied, but not all three.
  Console.print("\nAfter two more corrections:")
  examples.push(Example { input: "CLOUD PLAN 5 SEATS", approved: :software })
  examples.push(Example { input: "UBER ST CLOUD", approved: :travel })
  print_answer(rules, examples, precedences, :gentler)
}
