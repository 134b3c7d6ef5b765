// A program that uses the package. A bookkeeper files each payment under the first rule whose word
// is in its description, and has corrected a few by hand.

import ruleorder { Example, Precedence, Rule, reorder }

type Account = meals | travel | software | refunds

fn print_answer(
  rules: [Rule<Text, Account>],
  examples: [Example<Text, Account>],
  precedences: [Precedence],
) {
  match reorder(rules, examples, precedences, (word, payment) => payment.contains(word)) {
    :ordered(found) => {
      Console.print("New order: {found.rules.map(rule => rule.condition).join(", ")}")
      for move in found.moves {
        Console.print("The rule for {rules[move.from].condition} moved down, because:")
        for id in move.examples { print_example(examples[id]) }
        for id in move.precedences { print_precedence(precedences[id], rules) }
      }
    }
    :contradiction(found) => {
      Console.print("No order satisfies all of these:")
      for id in found.examples { print_example(examples[id]) }
      for id in found.precedences { print_precedence(precedences[id], rules) }
    }
  }
}

fn print_example(example: Example<Text, Account>) {
  Console.print("  \"{example.input}\" belongs in {example.approved}")
}

fn print_precedence(precedence: Precedence, rules: [Rule<Text, Account>]) {
  Precedence { earlier, later } = precedence
  Console.print("  {rules[earlier].condition} has to come before {rules[later].condition}")
}

fn main() {
  rules: List<Rule<Text, Account>> = [
    Rule { condition: "UBER", outcome: :travel },
    Rule { condition: "EATS", outcome: :meals },
    Rule { condition: "CLOUD", outcome: :software },
    Rule { condition: "REFUND", outcome: :refunds },
    Rule { condition: "RAIL", outcome: :travel },
  ]

  var examples: List<Example<Text, Account>> = [
    Example { input: "UBER TRIP", approved: :travel },
    Example { input: "UBER EATS", approved: :meals },
    Example { input: "CLOUD HOSTING", approved: :software },
  ]

  precedences = [Precedence { earlier: 3, later: 2 }]
  print_answer(rules, examples, precedences)

  // Any two of UBER EATS and these can be satisfied, but not all three.
  Console.print("\nAfter two more corrections:")
  examples.push(Example { input: "CLOUD PLAN 5 SEATS", approved: :software })
  examples.push(Example { input: "UBER ST CLOUD", approved: :travel })
  print_answer(rules, examples, precedences)
}
