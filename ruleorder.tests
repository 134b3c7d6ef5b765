import ./tests/support/failure { Unreadable }

type Access = allow | deny

fn rule(prefix: Str, outcome: Access) -> Rule<Text, Access> { Rule { condition: prefix, outcome } }

fn example(path: Str, approved: Access) -> Example<Text, Access> {
  Example { input: path, approved }
}

fn before(earlier: Int, later: Int) -> Precedence { Precedence { earlier, later } }

fn is_prefix(prefix: Text, path: Text) -> Bool { path.starts_with(prefix) }

fn site_rules() -> List<Rule<Text, Access>> {
  [rule("/admin", :deny), rule("/shop", :allow), rule("/admin/help", :allow), rule("/tmp", :deny)]
}

fn ordering(answer: Answer<Text, Access>) -> Ordering<Text, Access> {
  :ordered(found) = answer else panic("expected an order")
  found
}

fn contradiction(answer: Answer<Text, Access>) -> Contradiction {
  :contradiction(found) = answer else panic("expected a contradiction")
  found
}

test "a broad rule goes just below the narrow rule that it was hiding" {
  examples = [example("/admin/users", :deny), example("/admin/help/faq", :allow)]
  found = ordering(reorder(site_rules(), examples, [], is_prefix))
  expect found.order == [1, 2, 0, 3]
  expect found.rules.map(each => each.condition) == ["/shop", "/admin/help", "/admin", "/tmp"]
  expect found.moves == [Move { from: 0, to: 2, examples: [1], precedences: [] }]
}

test "an order that already works is left unchanged" {
  examples = [example("/admin/help/faq", :deny), example("/shop/cart", :allow)]
  found = ordering(reorder(site_rules(), examples, [], is_prefix))
  expect found.rules == site_rules() and found.moves.is_empty()
}

test "an empty list is in order" {
  found = ordering(reorder(site_rules()[..0], List<Example<Text, Access>>(), [], is_prefix))
  expect found.rules.is_empty()
}

test "two examples that need opposite orders are a contradiction" {
  examples = [
    example("/admin/help/faq", :allow),
    example("/shop/cart", :allow),
    example("/admin/help/edit", :deny),
  ]

  found = contradiction(reorder(site_rules(), examples, [], is_prefix))
  expect found.examples == [0, 2]
}

test "an example that no rule matches is only right if the fallback is" {
  examples = [example("/blog", :deny)]
  expect reorder(site_rules(), examples, [], is_prefix, fallback: :deny) is :ordered(_)
  expect reorder(site_rules(), examples, [], is_prefix, fallback: :allow) is :contradiction(_)
  expect reorder(site_rules(), examples, [], is_prefix) is :contradiction(_)
}

test "an optional outcome falls back on none only if that's given as some(none)" {
  rules: List<Rule<Text, Access?>> = [Rule { condition: "/admin", outcome: :deny }]
  examples: List<Example<Text, Access?>> = [Example { input: "/blog", approved: none }]
  expect reorder(rules, examples, [], is_prefix, fallback: some(none)) is :ordered(_)
  expect reorder(rules, examples, [], is_prefix, fallback: none) is :contradiction(_)
}

test "each rule is tried on each example once, even to find a contradiction" {
  examples = [example("/admin/help/faq", :allow), example("/admin/help/edit", :deny)]
  var calls = 0
  _ = reorder(site_rules(), examples, [], (prefix, path) => {
    calls += 1
    is_prefix(prefix, path)
  })

  expect calls == 4 * 2
}

test "a failure of the match function reaches the caller" {
  expect reorder(site_rules(), [example("/shop", :allow)], [], (prefix, path) => {
    if prefix == "/tmp" { fail Unreadable { text: prefix } }
    is_prefix(prefix, path)
  }) fails Unreadable { text: "/tmp" }
}

test "a precedence is honored even where no example needs it" {
  examples = [example("/admin/help/faq", :allow)]
  found = ordering(reorder(site_rules(), examples, [before(0, 1)], is_prefix))
  expect found.order == [2, 0, 1, 3]
  expect found.moves == [
    Move { from: 0, to: 1, examples: [0], precedences: [] },
    Move { from: 1, to: 2, examples: [], precedences: [0] },
  ]
}

test "a contradiction names the precedences that have a part in it" {
  examples = [example("/shop/cart", :allow), example("/admin/help/faq", :allow)]
  precedences = [before(0, 1), before(0, 3), before(1, 2)]
  found = contradiction(reorder(site_rules(), examples, precedences, is_prefix))
  expect found == Contradiction { examples: [1], precedences: [0, 2] }
}

test "a contradiction leaves out an example that a precedence makes needless" {
  examples = [example("/admin/help/faq", :allow), example("/admin/help/edit", :deny)]
  found = contradiction(reorder(site_rules(), examples, [before(0, 2)], is_prefix))
  expect found == Contradiction { examples: [0], precedences: [0] }
}

test "no example is blamed for precedences that go round in a circle" {
  examples = [example("/tmp/report", :allow)]
  circle = [before(0, 1), before(2, 3), before(1, 2), before(2, 0)]
  expect reorder(site_rules(), examples, circle, is_prefix) fails :circular([0, 2, 3])
  expect reorder(site_rules(), examples, [before(1, 1)], is_prefix) fails :circular([0])
}

test "a precedence has to name rules in the list" {
  unknown = each(-1, 4, Int.min_value(), Int.max_value())
  precedences = [before(0, 3), each(before(0, unknown), before(unknown, 0))]
  expect reorder(
    site_rules(),
    [example("/shop", :allow)],
    precedences,
    is_prefix,
  ) fails :unknown_rule(1)
}

expect "{PrecedenceError.unknown_rule(1)}" == "precedence 1 names a rule that isn't in the list"
expect "{PrecedenceError.circular([0, 2])}" == "precedences [0, 2] would put a rule before itself"

test "conditions, inputs and outcomes can be borrowed text" {
  rules = [
    Rule { condition: "tea", outcome: "drinks" },
    Rule { condition: "steak", outcome: "meat" },
  ]
  examples = [Example { input: "rump steak", approved: "meat" }]
  answer = reorder(rules, examples, [], (word, item) => item.contains(word), fallback: "other")
  expect answer is :ordered(found) and found.rules[0].outcome == "meat"
}
