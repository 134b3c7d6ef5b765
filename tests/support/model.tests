// A slow model, which works out each answer by trying every order of the rules, or in larger worlds
// by following SPEC.md to the letter. It uses the package's types, but calls none of its code.

import ruleorder { Change, Direction, Example, Move, Orphan, Precedence, Rule }

// A rule's condition is its own position, and an input lists the rules that match it.
pub data World {
  rules: List<Rule<Size, Int>>,
  examples: List<Example<List<Size>, Int>>,
  precedences: List<Precedence>,
  fallback: Int?,
  past: List<List<Size>> = [],
}

// How to find the best order: by trying all of these, or by placing one rule at a time.
pub type Search = among(List<List<Size>>) | one_at_a_time

// Every order, sorted as a dictionary would sort them.
pub fn all_orders(rule_count: Size) -> List<List<Size>> {
  var orders: List<List<Size>> = [[]]
  for _ in 0..rule_count {
    var longer = List<List<Size>>()
    for order in orders {
      for rule in 0..rule_count {
        if not order.has(rule) { longer.push(order + [Size(rule)]) }
      }
    }

    orders = longer
  }

  orders
}

fn World.now_matches(self, rule: Size, input: [Size]) -> Bool {
  input.has(rule) and not @rules[rule].is_retired
}

fn World.gets_right(self, order: [Size], example: Example<List<Size>, Int>) -> Bool {
  for rule in order {
    if @now_matches(rule, example.input) { return @rules[rule].outcome == example.approved }
  }

  @fallback == example.approved
}

fn honors(order: [Size], precedence: Precedence) -> Bool {
  for rule in order {
    if rule == precedence.later { return false }
    if rule == precedence.earlier { return true }
  }

  false
}

fn World.works(self, order: [Size]) -> Bool {
  @examples.all(example => @gets_right(order, example))
    and @precedences.all(precedence => honors(order, precedence))
}

pub fn World.best_order(self, direction: Direction, search: Search) -> List<Size>? {
  match direction {
    :lowered => @lowered_order(search)
    :raised => @raised_order(search)
  }
}

// From the top down, each position goes to the earliest rule that any working order could have
// there.
fn World.lowered_order(self, search: Search) -> List<Size>? {
  match search {
    :among(orders) => try orders.first_where(order => @works(order))
    :one_at_a_time => @place_above([], List.filled_by(@rules.size, at => Size(at)))
  }
}

// From the bottom up, each position goes to the latest rule that any working order could have
// there.
fn World.raised_order(self, search: Search) -> List<Size>? {
  match search {
    :among(orders) => try orders.filter(order => @works(order)).max_by(order => order.reversed())
    :one_at_a_time => @settle_one_at_a_time()
  }
}

// Places the earliest rule that breaks no precedence and misjudges no remaining example, until
// there's none.
fn World.place_above(self, bottom: [Size], take unplaced: List<Size>) -> List<Size>? {
  var order = List<Size>()
  var remaining = copy @examples, waiting = copy @precedences
  while not unplaced.is_empty() {
    next = unplaced.remove(try unplaced.find_where(rule => {
      waiting.all(precedence => precedence.later != rule)
        and remaining.all(
          each => not @now_matches(rule, each.input) or each.approved == @rules[rule].outcome
        )
    }))

    order.push(next)
    remaining.retain(example => not @now_matches(next, example.input))
    waiting.retain(precedence => precedence.earlier != next)
  }

  order.extend(bottom)
  if @works(order) { order } else { none }
}

// A rule can go just above the settled ones if the rest can all be placed without it.
fn World.settle_one_at_a_time(self) -> List<Size>? {
  var settled = List<Size>(), unsettled = List.filled_by(@rules.size, at => Size(at))
  while not unsettled.is_empty() {
    at = try unsettled.find_last_where(rule => {
      @place_above([rule] + settled, unsettled.filter(other => other != rule)) is not none
    })

    settled.insert(0, unsettled.remove(at))
  }

  settled
}

pub fn World.is_solvable(self, search: Search) -> Bool { @lowered_order(search) is not none }

pub fn World.names_its_rules(self, precedence: Precedence) -> Bool {
  [precedence.earlier, precedence.later].all(at => @rules.get(at) is not none)
}

// The first example that no order gets right, even with no precedences.
pub fn World.first_hopeless(self, search: Search) -> Size? {
  @examples.find_where(example => {
    not World { ..self, examples: [example], precedences: [] }.is_solvable(search)
  })
}

// Whether one or two of the examples are a contradiction by themselves.
pub fn World.has_bad_pair(self) -> Bool {
  for at, first in @examples {
    for second in @examples[at..] {
      if not World { ..self, examples: [first, second] }.is_solvable(:one_at_a_time) { return true }
    }
  }

  false
}

// The example as this order would judge it. The input has to match a rule.
pub fn World.judged_by(self, order: [Size], input: [Size]) -> Example<List<Size>, Int> {
  first = order.first_where(rule => input.has(rule)) else panic("the input matches no rule")
  Example { input, approved: @rules[first].outcome }
}

// Runs each past input down the old list, where every rule was in force, and the new one.
pub fn World.changes_in(self, order: [Size]) -> (List<Change>, List<Orphan>) {
  var changes = List<Change>(), orphans = List<Orphan>()
  for id, input in @past {
    old_rule = @rules.find_where(rule => input.has(rule.condition)) else continue
    new_rule = order.first_where(rule => @now_matches(rule, input)) else {
      if @fallback != @rules[old_rule].outcome { orphans.push(Orphan { input: id, old_rule }) }
      continue
    }

    if @rules[old_rule].outcome != @rules[new_rule].outcome {
      changes.push(Change { input: id, old_rule, new_rule })
    }
  }

  (changes, orphans)
}

// Puts each rule that moved back where it was, and sees what goes wrong.
pub fn World.moves_in(self, order: [Size], direction: Direction) -> List<Move> {
  var moves = List<Move>()
  for to in 0..order.size {
    passed_at = place_to_put_back(to, order, direction) else continue
    moves.push(@move_undone_at(passed_at, to, order))
  }

  moves.sorted_by(move => move.from)
}

// A lowered rule goes back ahead of the first that passed it, and a raised one behind the last that
// it passed.
fn place_to_put_back(at: Size, order: [Size], direction: Direction) -> Size? {
  match direction {
    :lowered => order[..at].find_where(other => other > order[at])
    :raised => at + (try order[at..].find_last_where(other => other < order[at]))
  }
}

fn World.move_undone_at(self, passed_at: Size, to: Size, order: [Size]) -> Move {
  var undone = copy order
  undone.insert(passed_at, undone.remove(to))

  var move = Move { from: order[to], to, examples: [], precedences: [] }
  for id, example in @examples {
    if not @gets_right(undone, example) { move.examples.push(id) }
  }

  for id, precedence in @precedences {
    if not honors(undone, precedence) { move.precedences.push(id) }
  }

  move
}
