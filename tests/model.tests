// Judges the package's answers by trying every order of the rules. The model calls none of the
// package's code.

import random
import ruleorder {
  Contradiction, Example, Move, Ordering, Precedence, PrecedenceError, Rule, reorder,
}

// A rule's condition is its own position, and an input lists the rules that match it.
data World {
  rules: List<Rule<Size, Int>>,
  examples: List<Example<List<Size>, Int>>,
  precedences: List<Precedence>,
  fallback: Int?,
}

// Every order, sorted as a dictionary would sort them.
fn all_orders(rule_count: Size) -> List<List<Size>> {
  var orders: List<List<Size>> = [[]]
  for _ in 0..rule_count {
    var longer = List<List<Size>>()
    for order in orders {
      for rule in 0..rule_count {
        if not order.has(rule) { longer.push(order + [Size(rule)]) }
      }
    }

    orders = longer
  }

  orders
}

fn World.gets_right(self, order: [Size], example: Example<List<Size>, Int>) -> Bool {
  for rule in order {
    if example.input.has(rule) { return @rules[rule].outcome == example.approved }
  }

  @fallback == example.approved
}

fn honors(order: [Size], precedence: Precedence) -> Bool {
  for rule in order {
    if rule == precedence.later { return false }
    if rule == precedence.earlier { return true }
  }

  false
}

fn World.works(self, order: [Size]) -> Bool {
  @examples.all(example => @gets_right(order, example))
    and @precedences.all(precedence => honors(order, precedence))
}

fn World.is_solvable(self, orders: [List<Size>]) -> Bool { orders.any(order => @works(order)) }

fn World.names_its_rules(self, precedence: Precedence) -> Bool {
  [precedence.earlier, precedence.later].all(at => @rules.get(at) is not none)
}

// The first example that no order gets right, even with no precedences.
fn World.first_hopeless(self, orders: [List<Size>]) -> Size? {
  @examples.find_where(example => not orders.any(order => @gets_right(order, example)))
}

type Ending = unchanged | moved | hopeless_example | clash | circular | unknown_rule

// Returns the kind of answer that it checked.
fn World.check(self, orders: [List<Size>]) -> ignorable Ending {
  answer = reorder(
    @rules,
    @examples,
    @precedences,
    (rule, input) => input.has(rule),
    @fallback,
  ) catch e {
    return @check_refusal(e, orders)
  }

  match answer {
    :ordered(found) => {
      @check_ordering(found, orders)
      if found.moves.is_empty() { :unchanged } else { :moved }
    }
    :contradiction(found) => {
      @check_contradiction(found, orders)
      hopeless = @first_hopeless(orders) else return :clash
      expect found == Contradiction { examples: [hopeless], precedences: [] }
      :hopeless_example
    }
  }
}

fn World.check_refusal(self, error: PrecedenceError, orders: [List<Size>]) -> Ending {
  first_unknown = @precedences.find_where(precedence => not @names_its_rules(precedence))
  match error {
    :unknown_rule(id) => {
      expect first_unknown == id
      :unknown_rule
    }
    :circular(ids) => {
      expect first_unknown is none
      World { ..self, examples: [] }.check_blamed_precedences(ids, orders)
      :circular
    }
  }
}

fn World.check_ordering(self, found: Ordering<Size, Int>, orders: [List<Size>]) {
  // The current order is the first of all, so this also says that it's kept if it works.
  best = orders.first_where(order => @works(order)) else panic("no order works")
  expect found.order == best
  expect found.rules == best.map(rule => @rules[rule])
  expect found.moves == @moves_in(best)
  expect found.moves.all(move => move.examples.size + move.precedences.size > 0)
}

// Puts each rule that was passed back ahead of the first that passed it, and sees what goes wrong.
fn World.moves_in(self, order: [Size]) -> List<Move> {
  var moves = List<Move>()
  for to, rule in order {
    passed_at = order[..to].find_where(other => other > rule) else continue
    var undone = copy order
    undone.insert(passed_at, undone.remove(to))

    var move = Move { from: rule, to, examples: [], precedences: [] }
    for id, example in @examples {
      if not @gets_right(undone, example) { move.examples.push(id) }
    }

    for id, precedence in @precedences {
      if not honors(undone, precedence) { move.precedences.push(id) }
    }

    moves.push(move)
  }

  moves.sorted_by(move => move.from)
}

fn World.check_contradiction(self, found: Contradiction, orders: [List<Size>]) {
  group = World { ..self, examples: found.examples.map(id => @examples[id]) }
  expect not found.examples.is_empty() and found.examples.is_sorted()
  expect not group.is_solvable(orders)
  for at in 0..group.examples.size {
    var rest = copy group
    _ = rest.examples.remove(at)
    expect rest.is_solvable(orders)
  }

  group.check_blamed_precedences(found.precedences, orders)
}

// These precedences are enough to rule out every order, and each of them is needed for that.
fn World.check_blamed_precedences(self, ids: [Size], orders: [List<Size>]) {
  blamed = World { ..self, precedences: ids.map(id => @precedences[id]) }
  expect ids.is_sorted() and not blamed.is_solvable(orders)
  for at in 0..ids.size {
    var rest = copy blamed
    _ = rest.precedences.remove(at)
    expect rest.is_solvable(orders)
  }
}

fn rules_with(outcomes: [Int]) -> List<Rule<Size, Int>> {
  List.filled_by(outcomes.size, at => Rule { condition: Size(at), outcome: outcomes[at] })
}

// The low three bits say which rules match, and the fourth is the approved outcome.
fn example_from(bits: Int) -> Example<List<Size>, Int> {
  rules: List<Size> = [0, 1, 2]
  Example { input: rules.filter(rule => (bits >> rule) & 1 == 1), approved: bits >> 3 }
}

test "every world of three rules, two outcomes, two examples and up to one precedence" {
  orders = all_orders(3)
  rules = rules_with([0, each(0, 1), each(0, 1)])
  fallback: Int? = if each(true, false) { each(0, 1) } else { none }
  var precedences = List<Precedence>()
  if each(true, false) {
    precedences.push(Precedence { earlier: each(0..3), later: each(0..3) })
  }

  for first in 0..16 {
    for second in 0..16 {
      World {
        rules,
        examples: [example_from(first), example_from(second)],
        precedences,
        fallback,
      }.check(orders)
    }
  }
}

// An example is approved as one of its rules would judge it, or else most worlds would end at a
// contradiction of one.
fn random_world(edit rng: random.Rng, rule_count: Size) -> World {
  rules = rules_with(List.filled_by(rule_count, _ => Int(rng.below(4))))
  examples = List.filled_by(rng.below(12), _ => {
    input = List.filled_by(2 + rng.below(2), _ => Size(rng.below(rule_count)))
    Example { approved: rules[input[0]].outcome, input }
  })

  precedences = List.filled_by(rng.below(4), _ => {
    earlier = rng.below(rule_count)
    Precedence { earlier, later: (earlier + 1 + rng.below(rule_count - 1)) % rule_count }
  })

  World { rules, examples, precedences, fallback: none }
}

test "random worlds of up to six rules" {
  rule_count = each(2..=6)
  orders = all_orders(rule_count)
  var rng = random.new(1)
  for _ in 0..1_000 { random_world(edit rng, rule_count).check(orders) }
}

// Most of its examples could be right, so that a fallback often has a part in a working order.
fn odd_world(edit rng: random.Rng, rule_count: Size) -> World {
  var world = if rule_count >= 2 {
    random_world(edit rng, rule_count)
  } else {
    rules = rules_with(List.filled(rule_count, 0))
    World { rules, examples: [], precedences: [], fallback: none }
  }

  if rng.chance(0.75) { world.fallback = Int(rng.below(4)) }
  for _ in 0..rng.below(4) {
    input = List.filled_by(rng.below(min(rule_count, 2) + 1), _ => Size(rng.below(rule_count)))
    usual = if input.first() is some(rule) {
      world.rules[rule].outcome
    } else {
      world.fallback else 0
    }

    approved = if rng.chance(0.2) { rng.below(4) } else { usual }
    world.examples.insert(rng.below(world.examples.size + 1), Example { input, approved })
  }

  // One of these may name the same rule twice, or a position just outside the list.
  while rng.chance(0.15) {
    precedence = Precedence {
      earlier: rng.between(-1, rule_count),
      later: rng.between(-1, rule_count),
    }

    world.precedences.insert(rng.below(world.precedences.size + 1), precedence)
  }

  world
}

test "random worlds with fallbacks, unmatched or hopeless examples, and bad precedences" (
  seed: u64,
) {
  var rng = random.new(seed)
  for rule_count in 0..=6 {
    orders = all_orders(rule_count)
    for _ in 0..10 { odd_world(edit rng, rule_count).check(orders) }
  }
}

test "those worlds reach each kind of answer, and have moves beside an unmatched example" {
  orders = all_orders(5)
  var rng = random.new(1), endings = List<Ending>(), moved_with_unmatched = 0
  for _ in 0..1_000 {
    world = odd_world(edit rng, 5)
    ending = world.check(orders)
    endings.push(ending)
    if ending == :moved and world.examples.any(example => example.input.is_empty()) {
      moved_with_unmatched += 1
    }
  }

  for ending in Ending.all { expect endings.count(each => each == ending) >= 20 }
  expect moved_with_unmatched >= 20
}
