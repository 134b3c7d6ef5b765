// The order of a heap of rules, which gives the earliest first.

pub fn is_earlier(a: Size, b: Size) -> Bool { a < b }

// The same order, for claims. They can't name `is_earlier`, since a claim that calls ordinary code
// only holds if that code returns, and then a user's `must not panic` can't use it to rule out a
// guard (test/released.sh).
pub spec fn is_heap_of_earliest(rules: [Size]) -> Bool { is_heap(rules, (a, b) => a < b) }

pub proof fn earliest_is_first(rules: [Size]) {
  require is_heap_of_earliest(rules)
  claim every rule in rules { rules[0] <= rule }
}
