type Access = allow | deny

fn rule(prefix: Str, outcome: Access) -> Rule<Text, Access> { Rule { condition: prefix, outcome } }

fn example(path: Str, approved: Access) -> Example<Text, Access> {
  Example { input: path, approved }
}

fn is_prefix(prefix: Text, path: Text) -> Bool { path.starts_with(prefix) }

fn site_rules() -> List<Rule<Text, Access>> {
  [rule("/admin", :deny), rule("/shop", :allow), rule("/admin/help", :allow), rule("/tmp", :deny)]
}

fn ordering(answer: Answer<Text, Access>) -> Ordering<Text, Access> {
  :ordered(found) = answer else panic("expected an order")
  found
}

fn contradiction(answer: Answer<Text, Access>) -> Contradiction {
  :contradiction(found) = answer else panic("expected a contradiction")
  found
}

test "a broad rule goes just below the narrow rule that it was hiding" {
  examples = [example("/admin/users", :deny), example("/admin/help/faq", :allow)]
  found = ordering(reorder(site_rules(), examples, is_prefix))
  expect found.order == [1, 2, 0, 3]
  expect found.rules.map(each => each.condition) == ["/shop", "/admin/help", "/admin", "/tmp"]
}

test "an order that already works is left unchanged" {
  examples = [example("/admin/help/faq", :deny), example("/shop/cart", :allow)]
  found = ordering(reorder(site_rules(), examples, is_prefix))
  expect found.rules == site_rules()
}

test "an empty list is in order" {
  found = ordering(reorder(site_rules()[..0], List<Example<Text, Access>>(), is_prefix))
  expect found.rules.is_empty()
}

test "two examples that need opposite orders are a contradiction" {
  examples = [
    example("/admin/help/faq", :allow),
    example("/shop/cart", :allow),
    example("/admin/help/edit", :deny),
  ]

  found = contradiction(reorder(site_rules(), examples, is_prefix))
  expect found.examples == [0, 2]
}

test "an example that no rule gets right is reported alone, ahead of any larger group" {
  examples = [
    example("/tmp/report", :allow),
    example("/admin/help/faq", :allow),
    example("/admin/help/edit", :deny),
  ]

  // The fallback doesn't help, since a rule matches.
  found = contradiction(reorder(site_rules(), examples, is_prefix, fallback: :allow))
  expect found.examples == [0]
}

test "an example that no rule matches is only right if the fallback is" {
  examples = [example("/blog", :deny)]
  expect reorder(site_rules(), examples, is_prefix, fallback: :deny) is :ordered(_)
  expect reorder(site_rules(), examples, is_prefix, fallback: :allow) is :contradiction(_)
  expect reorder(site_rules(), examples, is_prefix) is :contradiction(_)
}

test "each rule is tried on each example once, even to find a contradiction" {
  examples = [example("/admin/help/faq", :allow), example("/admin/help/edit", :deny)]
  var calls = 0
  _ = reorder(site_rules(), examples, (prefix, path) => {
    calls += 1
    is_prefix(prefix, path)
  })

  expect calls == 4 * 2
}

data BadPattern { pattern: Text }

test "a failure of the match function reaches the caller" {
  expect reorder(site_rules(), [example("/shop", :allow)], (prefix, path) => {
    if prefix == "/tmp" { fail BadPattern { pattern: prefix } }
    is_prefix(prefix, path)
  }) fails BadPattern { pattern: "/tmp" }
}
