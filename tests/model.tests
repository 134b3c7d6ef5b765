// Judges the package's answers by trying every order of the rules, or in larger worlds by following
// SPEC.md to the letter. The model calls none of the package's code.

import random
import ruleorder {
  Answer, Change, Contradiction, Direction, Example, Move, Ordering, Orphan, Precedence,
  PrecedenceError, Rule, Way, reorder,
}

// A rule's condition is its own position, and an input lists the rules that match it.
data World {
  rules: List<Rule<Size, Int>>,
  examples: List<Example<List<Size>, Int>>,
  precedences: List<Precedence>,
  fallback: Int?,
  past: List<List<Size>> = [],
}

// Every order, sorted as a dictionary would sort them.
fn all_orders(rule_count: Size) -> List<List<Size>> {
  var orders: List<List<Size>> = [[]]
  for _ in 0..rule_count {
    var longer = List<List<Size>>()
    for order in orders {
      for rule in 0..rule_count {
        if not order.has(rule) { longer.push(order + [Size(rule)]) }
      }
    }

    orders = longer
  }

  orders
}

fn World.now_matches(self, rule: Size, input: [Size]) -> Bool {
  input.has(rule) and not @rules[rule].is_retired
}

fn World.gets_right(self, order: [Size], example: Example<List<Size>, Int>) -> Bool {
  for rule in order {
    if @now_matches(rule, example.input) { return @rules[rule].outcome == example.approved }
  }

  @fallback == example.approved
}

fn honors(order: [Size], precedence: Precedence) -> Bool {
  for rule in order {
    if rule == precedence.later { return false }
    if rule == precedence.earlier { return true }
  }

  false
}

fn World.works(self, order: [Size]) -> Bool {
  @examples.all(example => @gets_right(order, example))
    and @precedences.all(precedence => honors(order, precedence))
}

// Places the earliest rule that breaks no precedence and misjudges no remaining example, until
// there's none.
fn World.place_above(self, bottom: [Size], take unplaced: List<Size>) -> List<Size>? {
  var order = List<Size>()
  var remaining = copy @examples, waiting = copy @precedences
  while not unplaced.is_empty() {
    next = unplaced.remove(try unplaced.find_where(rule => {
      waiting.all(precedence => precedence.later != rule)
        and remaining.all(
          each => not @now_matches(rule, each.input) or each.approved == @rules[rule].outcome
        )
    }))

    order.push(next)
    remaining.retain(example => not @now_matches(next, example.input))
    waiting.retain(precedence => precedence.earlier != next)
  }

  order.extend(bottom)
  if @works(order) { order } else { none }
}

type Search = among(List<List<Size>>) | one_at_a_time

fn World.best_order(self, direction: Direction, search: Search) -> List<Size>? {
  match direction {
    :lowered => @lowered_order(search)
    :raised => @raised_order(search)
  }
}

// From the top down, each position goes to the earliest rule that any working order could have
// there.
fn World.lowered_order(self, search: Search) -> List<Size>? {
  match search {
    :among(orders) => try orders.first_where(order => @works(order))
    :one_at_a_time => @place_above([], List.filled_by(@rules.size, at => Size(at)))
  }
}

// From the bottom up, each position goes to the latest rule that any working order could have
// there.
fn World.raised_order(self, search: Search) -> List<Size>? {
  match search {
    :among(orders) => try orders.filter(order => @works(order)).max_by(order => order.reversed())
    :one_at_a_time => @settle_one_at_a_time()
  }
}

// A rule can go just above the settled ones if the rest can all be placed without it.
fn World.settle_one_at_a_time(self) -> List<Size>? {
  var settled = List<Size>(), unsettled = List.filled_by(@rules.size, at => Size(at))
  while not unsettled.is_empty() {
    at = try unsettled.find_last_where(rule => {
      @place_above([rule] + settled, unsettled.filter(other => other != rule)) is not none
    })

    settled.insert(0, unsettled.remove(at))
  }

  settled
}

fn World.is_solvable(self, search: Search) -> Bool { @lowered_order(search) is not none }

fn World.names_its_rules(self, precedence: Precedence) -> Bool {
  [precedence.earlier, precedence.later].all(at => @rules.get(at) is not none)
}

// The first example that no order gets right, even with no precedences.
fn World.first_hopeless(self, search: Search) -> Size? {
  @examples.find_where(example => {
    not World { ..self, examples: [example], precedences: [] }.is_solvable(search)
  })
}

type Ending = unchanged | moved | hopeless_example | clash | circular | unknown_rule

fn World.answer(self, way: Way) -> Answer<Size, Int> {
  reorder(@rules, @examples, @precedences, (rule, input) => input.has(rule), @fallback, way, @past)
}

// Returns the kind of answer that it checked.
fn World.check(self, search: Search) -> ignorable Ending {
  answer = @answer(:lower) catch e {
    for way in Way.all { expect @answer(way) fails e }
    return @check_refusal(e, search)
  }

  match answer {
    :ordered(_) => {
      lowered = @check_ordering(:lowered, search)

      // The plain way to raise is slow, so larger worlds have tests of their own.
      if @rules.size <= 6 { @check_gentler(lowered, @check_ordering(:raised, search)) }
      if lowered.moves.is_empty() { :unchanged } else { :moved }
    }
    :contradiction(found) => {
      for way in Way.all { expect @answer(way) == answer }
      @check_contradiction(found, search)
      hopeless = @first_hopeless(search) else return :clash
      expect found == Contradiction { examples: [hopeless], precedences: [] }
      :hopeless_example
    }
  }
}

fn World.check_refusal(self, error: PrecedenceError, search: Search) -> Ending {
  first_unknown = @precedences.find_where(precedence => not @names_its_rules(precedence))
  match error {
    :unknown_rule(id) => {
      expect first_unknown == id
      :unknown_rule
    }
    :circular(ids) => {
      expect first_unknown is none
      World { ..self, examples: [] }.check_blamed_precedences(ids, search)
      :circular
    }
  }
}

// The current order is the best of all in either direction, so this also says that it's kept if it
// works.
fn World.check_ordering(
  self,
  direction: Direction,
  search: Search,
) -> ignorable Ordering<Size, Int> {
  way: Way = if direction == :lowered { :lower } else { :raise }
  :ordered(found) = @answer(way) else panic("expected an order")
  best = @best_order(direction, search) else panic("no order works")
  expect found.way == direction and found.order == best
  expect found.rules == best.map(rule => @rules[rule])
  expect found.moves == @moves_in(best, direction)
  expect found.moves.all(move => move.examples.size + move.precedences.size > 0)
  expect (found.changes, found.orphans) == @changes_in(best)
  found
}

fn World.check_gentler(self, lowered: Ordering<Size, Int>, raised: Ordering<Size, Int>) {
  :ordered(found) = @answer(:gentler) else panic("expected an order")
  by_raising = raised.changes.size + raised.orphans.size
  by_lowering = lowered.changes.size + lowered.orphans.size
  if by_raising != by_lowering {
    expect found == if by_raising < by_lowering { raised } else { lowered }
  } else {
    expect found == if raised.moves.size < lowered.moves.size { raised } else { lowered }
  }
}

// Runs each past input down the old list, where every rule was in force, and the new one.
fn World.changes_in(self, order: [Size]) -> (List<Change>, List<Orphan>) {
  var changes = List<Change>(), orphans = List<Orphan>()
  for id, input in @past {
    old_rule = @rules.find_where(rule => input.has(rule.condition)) else continue
    new_rule = order.first_where(rule => @now_matches(rule, input)) else {
      if @fallback != @rules[old_rule].outcome { orphans.push(Orphan { input: id, old_rule }) }
      continue
    }

    if @rules[old_rule].outcome != @rules[new_rule].outcome {
      changes.push(Change { input: id, old_rule, new_rule })
    }
  }

  (changes, orphans)
}

// Puts each rule that moved back where it was, and sees what goes wrong.
fn World.moves_in(self, order: [Size], direction: Direction) -> List<Move> {
  var moves = List<Move>()
  for to in 0..order.size {
    passed_at = place_to_put_back(to, order, direction) else continue
    moves.push(@move_undone_at(passed_at, to, order))
  }

  moves.sorted_by(move => move.from)
}

// A lowered rule goes back ahead of the first that passed it, and a raised one behind the last that
// it passed.
fn place_to_put_back(at: Size, order: [Size], direction: Direction) -> Size? {
  match direction {
    :lowered => order[..at].find_where(other => other > order[at])
    :raised => at + (try order[at..].find_last_where(other => other < order[at]))
  }
}

fn World.move_undone_at(self, passed_at: Size, to: Size, order: [Size]) -> Move {
  var undone = copy order
  undone.insert(passed_at, undone.remove(to))

  var move = Move { from: order[to], to, examples: [], precedences: [] }
  for id, example in @examples {
    if not @gets_right(undone, example) { move.examples.push(id) }
  }

  for id, precedence in @precedences {
    if not honors(undone, precedence) { move.precedences.push(id) }
  }

  move
}

fn World.check_contradiction(self, found: Contradiction, search: Search) {
  group = World { ..self, examples: found.examples.map(id => @examples[id]) }
  expect not found.examples.is_empty() and found.examples.is_sorted()
  expect not group.is_solvable(search)
  for at in 0..group.examples.size {
    var rest = copy group
    _ = rest.examples.remove(at)
    expect rest.is_solvable(search)
  }

  group.check_blamed_precedences(found.precedences, search)
}

// These precedences are enough to rule out every order, and each of them is needed for that.
fn World.check_blamed_precedences(self, ids: [Size], search: Search) {
  blamed = World { ..self, precedences: ids.map(id => @precedences[id]) }
  expect ids.is_sorted() and not blamed.is_solvable(search)
  for at in 0..ids.size {
    var rest = copy blamed
    _ = rest.precedences.remove(at)
    expect rest.is_solvable(search)
  }
}

fn rules_with(outcomes: [Int]) -> List<Rule<Size, Int>> {
  List.filled_by(outcomes.size, at => Rule { condition: Size(at), outcome: outcomes[at] })
}

// The low three bits say which rules match, and the fourth is the approved outcome.
fn example_from(bits: Int) -> Example<List<Size>, Int> {
  rules: List<Size> = [0, 1, 2]
  Example { input: rules.filter(rule => (bits >> rule) & 1 == 1), approved: bits >> 3 }
}

test "every world of three rules, two outcomes, two examples and up to one precedence" {
  search = Search.among(all_orders(3))
  rules = rules_with([0, each(0, 1), each(0, 1)])
  fallback: Int? = if each(true, false) { each(0, 1) } else { none }
  var precedences = List<Precedence>()
  if each(true, false) {
    precedences.push(Precedence { earlier: each(0..3), later: each(0..3) })
  }

  past = List.filled_by(8, bits => example_from(bits).input)
  for first in 0..16 {
    for second in 0..16 {
      World {
        rules,
        examples: [example_from(first), example_from(second)],
        precedences,
        fallback,
        past,
      }.check(search)
    }
  }
}

test "every world of three rules, some of them retired, one example and up to one precedence" {
  search = Search.among(all_orders(3))
  var rules = rules_with([0, each(0, 1), each(0, 1)])
  for rule in example_from(each(1..8)).input { rules[rule].is_retired = true }

  fallback: Int? = if each(true, false) { each(0, 1) } else { none }
  past = List.filled_by(8, bits => example_from(bits).input)
  for bits in 0..16 {
    world = World { rules, examples: [example_from(bits)], precedences: [], fallback, past }
    world.check(search)
    for earlier in 0..3 {
      for later in 0..3 {
        World { ..world, precedences: [Precedence { earlier, later }] }.check(search)
      }
    }
  }
}

fn random_past(edit rng: random.Rng, rule_count: Size) -> List<List<Size>> {
  List.filled_by(rng.below(2 * rule_count), _ => {
    List.filled_by(rng.below(5), _ => Size(rng.below(rule_count)))
  })
}

// An example is approved as one of its rules would judge it, or else most worlds would end at a
// contradiction of one.
fn random_world(edit rng: random.Rng, rule_count: Size) -> World {
  rules = rules_with(List.filled_by(rule_count, _ => Int(rng.below(4))))
  examples = List.filled_by(rng.below(12), _ => {
    input = List.filled_by(2 + rng.below(2), _ => Size(rng.below(rule_count)))
    Example { approved: rules[input[0]].outcome, input }
  })

  precedences = List.filled_by(rng.below(4), _ => {
    earlier = rng.below(rule_count)
    Precedence { earlier, later: (earlier + 1 + rng.below(rule_count - 1)) % rule_count }
  })

  World { rules, examples, precedences, fallback: none, past: random_past(edit rng, rule_count) }
}

test "random worlds of up to six rules" {
  rule_count = each(2..=6)
  search = Search.among(all_orders(rule_count))
  var rng = random.new(1)
  for _ in 0..1_000 { random_world(edit rng, rule_count).check(search) }
}

// Most of its examples could be right, so that a fallback often has a part in a working order.
fn odd_world(edit rng: random.Rng, rule_count: Size) -> World {
  var world = if rule_count >= 2 {
    random_world(edit rng, rule_count)
  } else {
    rules = rules_with(List.filled(rule_count, 0))
    World { rules, examples: [], precedences: [], fallback: none }
  }

  if rng.chance(0.75) { world.fallback = Int(rng.below(4)) }
  for _ in 0..rng.below(4) {
    input = List.filled_by(rng.below(min(rule_count, 2) + 1), _ => Size(rng.below(rule_count)))
    usual = if input.first() is some(rule) {
      world.rules[rule].outcome
    } else {
      world.fallback else 0
    }

    approved = if rng.chance(0.2) { rng.below(4) } else { usual }
    world.examples.insert(rng.below(world.examples.size + 1), Example { input, approved })
  }

  // One of these may name the same rule twice, or a position just outside the list.
  while rng.chance(0.15) {
    precedence = Precedence {
      earlier: rng.between(-1, rule_count),
      later: rng.between(-1, rule_count),
    }

    world.precedences.insert(rng.below(world.precedences.size + 1), precedence)
  }

  world
}

test "random worlds with fallbacks, unmatched or hopeless examples, and bad precedences" (
  seed: u64,
) {
  var rng = random.new(seed)
  for rule_count in 0..=6 {
    search = Search.among(all_orders(rule_count))
    for _ in 0..10 { odd_world(edit rng, rule_count).check(search) }
  }
}

test "those worlds reach each kind of answer, and have moves beside an unmatched example" {
  search = Search.among(all_orders(5))
  var rng = random.new(1), endings = List<Ending>(), moved_with_unmatched = 0
  for _ in 0..1_000 {
    world = odd_world(edit rng, 5)
    ending = world.check(search)
    endings.push(ending)
    if ending == :moved and world.examples.any(example => example.input.is_empty()) {
      moved_with_unmatched += 1
    }
  }

  for ending in Ending.all { expect endings.count(each => each == ending) >= 20 }
  expect moved_with_unmatched >= 20
}

// Retires about a third of the rules. Most of the examples that they matched are approved again, as
// the next rule in their input would judge them, or else few worlds would have an order.
fn World.retire_some(edit self, edit rng: random.Rng) {
  for edit rule in @rules { rule.is_retired = rng.chance(0.3) }

  if @fallback is none and rng.chance(0.5) { @fallback = Int(rng.below(4)) }
  for edit example in @examples {
    if rng.chance(0.05) { continue }
    next = example.input.first_where(rule => not @rules[rule].is_retired)
    example.approved = if next is some(rule) { @rules[rule].outcome } else { @fallback else 0 }
  }
}

test "random worlds with retired rules, which reach each kind of answer" {
  var rng = random.new(1), endings = List<Ending>()
  for rule_count in 1..=6 {
    search = Search.among(all_orders(rule_count))
    for _ in 0..400 {
      var world = odd_world(edit rng, rule_count)
      world.retire_some(edit rng)
      ending = world.check(search)
      if world.rules.any(rule => rule.is_retired) { endings.push(ending) }
    }
  }

  for ending in Ending.all { expect endings.count(each => each == ending) >= 20 }
}

fn shuffled_order(edit rng: random.Rng, rule_count: Size) -> List<Size> {
  var order = List.filled_by(rule_count, at => Size(at))
  rng.shuffle(edit order)
  order
}

// Precedences that the order honors, each between two rules that are at most `reach` apart in it.
fn precedences_from(
  edit rng: random.Rng,
  order: [Size],
  count: Size,
  reach: Size = Size.largest(),
) -> List<Precedence> {
  List.filled_by(count, _ => {
    at = rng.below(order.size - 1)
    later_at = rng.between(at + 1, min(at + reach, order.size - 1))
    Precedence { earlier: order[at], later: order[later_at] }
  })
}

// The examples and precedences agree with one shuffled order, apart from a few strays.
fn large_world(edit rng: random.Rng, rule_count: Size, stray_count: Size) -> World {
  rules = rules_with(List.filled_by(rule_count, _ => Int(rng.below(8))))
  hidden = shuffled_order(edit rng, rule_count)

  var examples = List.filled_by(2 * rule_count, _ => {
    input = rng.sample(hidden, rng.below(4))
    first = hidden.first_where(rule => input.has(rule)) else return Example { input, approved: 0 }
    Example { input, approved: rules[first].outcome }
  })

  precedences = precedences_from(edit rng, hidden, rule_count / 2)
  for _ in 0..stray_count {
    input = rng.sample(hidden, 2)
    examples.push(Example { approved: rules[input[0]].outcome, input })
  }

  World { rules, examples, precedences, fallback: 0, past: random_past(edit rng, rule_count) }
}

test "larger worlds get the same order and moves as by placing one rule at a time" (seed: u64) {
  var rng = random.new(seed)
  world = large_world(edit rng, rng.between(7, 140), 0)
  expect world.check(:one_at_a_time) is :moved | :unchanged
}

test "larger worlds are raised as by settling one rule at a time" {
  var rng = random.new(each(0..3))
  large_world(edit rng, each(10, 30, 90), 0).check_ordering(:raised, :one_at_a_time)
}

// With two outcomes, an example often has several right rules, and some of them wait for others.
test "worlds where most examples have a choice of rules are raised in the same way" (seed: u64) {
  var rng = random.new(seed)
  rule_count = Size(rng.between(7, 16))
  hidden = shuffled_order(edit rng, rule_count)

  rules = rules_with(List.filled_by(rule_count, _ => Int(rng.below(2))))
  var world = World { rules, examples: [], precedences: [], fallback: none }
  world.examples = List.filled_by(rng.below(3 * rule_count), _ => {
    world.judged_by(hidden, rng.sample(hidden, rng.between(3, 5)))
  })

  world.past = random_past(edit rng, rule_count)
  world.check_ordering(:raised, :one_at_a_time)
}

test "a contradiction in a larger world has no example or precedence to spare" {
  var rng = random.new(each(0..10))
  expect large_world(edit rng, 70, 70).check(:one_at_a_time) == :clash
}

// The example as this order would judge it. The input has to match a rule.
fn World.judged_by(self, order: [Size], input: [Size]) -> Example<List<Size>, Int> {
  first = order.first_where(rule => input.has(rule)) else panic("the input matches no rule")
  Example { input, approved: @rules[first].outcome }
}

// A world that has a working order, which is returned too. It has so many examples that a mistake
// among them is in many contradictions, most of them long.
fn crowded_world(edit rng: random.Rng) -> (World, List<Size>) {
  hidden = shuffled_order(edit rng, 40)

  // Neighbors in that order disagree.
  outcomes = List.filled_by(40, rule => (hidden.find(Size(rule)) else 0) % 2)
  var world = World { rules: rules_with(outcomes), examples: [], precedences: [], fallback: none }
  world.examples =
    List.filled_by(300, _ => world.judged_by(hidden, rng.sample(hidden, rng.between(2, 5))))
  world.precedences = precedences_from(edit rng, hidden, rng.below(10))
  (world, hidden)
}

// Hides a group that can't be satisfied among the examples, and expects to hear of none larger.
fn World.check_with_hidden_group(
  take self,
  group: [Example<List<Size>, Int>],
  edit rng: random.Rng,
) {
  for example in group { @examples.insert(rng.below(@examples.size + 1), example) }
  :contradiction(found) = @answer(:lower) else panic("expected a contradiction")
  @check_contradiction(found, :one_at_a_time)
  expect found.examples.size <= group.size
}

test "a mistake that clashes with one other example is reported with at most one" (seed: u64) {
  var rng = random.new(seed)
  (world, hidden) = crowded_world(edit rng)

  // Any number of rules would get each of the two right.
  at = rng.below(39)
  right = world.judged_by(hidden, hidden[at..at + 2] + rng.sample(hidden, rng.below(12)))
  mistake = Example { ..right, approved: 1 - right.approved }
  world.check_with_hidden_group([right, mistake], edit rng)
}

test "a mistake that closes a short circle is reported in no larger a group" (seed: u64) {
  var rng = random.new(seed)
  (world, hidden) = crowded_world(edit rng)

  // Each of these rules has to beat the next, and the mistake is that the last beats the first.
  size = 2 * rng.between(1, 3)
  start = rng.below(10)
  stride = 1 + 2 * rng.below(3)
  circle = List.filled_by(size, at => hidden[start + at * stride])
  group = List.filled_by(size, at => Example<List<Size>, Int> {
    input: [circle[at], circle[(at + 1) % size]],
    approved: world.rules[circle[at]].outcome,
  })

  world.check_with_hidden_group(group, edit rng)
}

// Whether one or two of the examples are a contradiction by themselves.
fn World.has_bad_pair(self) -> Bool {
  for at, first in @examples {
    for second in @examples[at..] {
      if not World { ..self, examples: [first, second] }.is_solvable(:one_at_a_time) { return true }
    }
  }

  false
}

// A few examples that needn't agree at all, and then a circle of three. The solver gives up on the
// earlier ones first, so the circle is the first contradiction that it finds.
fn tangled_world(edit rng: random.Rng) -> World {
  rule_count = Size(rng.between(3, 8))
  outcome_count = rng.between(2, 4)
  outcomes = List.filled_by(rule_count, _ => Int(rng.below(outcome_count)))
  var world = World {
    rules: rules_with(outcomes + [7, 8, 9]),
    examples: [],
    precedences: [],
    fallback: 0,
  }

  numbers = List.filled_by(rule_count, at => Size(at))
  for _ in 0..rng.below(10) {
    input = rng.sample(numbers, rng.below(min(rule_count, 5) + 1))
    approved = if input.first() is some(rule) { outcomes[rule] } else { 0 }
    world.examples.push(Example { input, approved })
  }

  for at in 0..3 {
    input = [Size(rule_count + at), Size(rule_count + (at + 1) % 3)]
    world.examples.push(Example { input, approved: 7 + at })
  }

  world
}

// Returns the size of the group.
fn World.check_for_bad_pair(self) -> Size {
  expect @check(:one_at_a_time) == :clash
  :contradiction(found) = @answer(:lower) else panic("expected a contradiction")
  expect (found.examples.size <= 2) == @has_bad_pair()
  found.examples.size
}

test "if two examples contradict each other, the group has two, whatever else is wrong" {
  var rng = random.new(each(0..4))
  sizes = List.filled_by(500, _ => tangled_world(edit rng).check_for_bad_pair())
  for size in 2..=3 { expect sizes.count(each => each == size) >= 50 }
}

test "a group also has at most two if one or two examples contradict the precedences" {
  var rng = random.new(each(0..4)), sizes = List<Size>(), hidden_count = 0
  for _ in 0..1_500 {
    var world = tangled_world(edit rng)
    had_bad_pair = world.has_bad_pair()

    // The precedences agree with a shuffled order, and leave the circle's rules alone.
    hidden = shuffled_order(edit rng, world.rules.size - 3)
    count = rng.below(hidden.size + 1)
    world.precedences = precedences_from(edit rng, hidden, count, reach: 2)

    size = world.check_for_bad_pair()
    sizes.push(size)
    if size == 2 and not had_bad_pair { hidden_count += 1 }
  }

  for size in 1..=3 { expect sizes.count(each => each == size) >= 30 }
  expect hidden_count >= 10
}
