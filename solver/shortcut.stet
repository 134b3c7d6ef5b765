// Looks for a smaller conflict than one that's been found.
//
// A conflict with nothing to spare can still go a long way round. But some mistake is among its
// examples, the *suspects*, so this tries each of them for a shorter way. It may miss one, since
// finding the smallest conflict is NP-hard. What it finds is only a proposal, which the solver
// checks.

import bitset { BitSet }
import ./constraint { Constraint }
import ./index { index_by }

// Finding the redundant constraints costs as much as several searches, and there may be none. With
// this many searches to make, that hardly counts.
const many_suspects = 200

// Proposes some constraints that conflict, if it finds fewer than there are suspects.
pub fn find_shortcut(suspects: [Size], rule_count: Size, constraints: [Constraint]) -> BitSet? {
  proved require every constraint in constraints { constraint.fits(rule_count) }
  proved require every id in suspects { id < constraints.size }

  leader_counts = constraints.map(constraint => Size(constraint.leaders.size))
  var led_by = index_fewest_leaders_first(rule_count, constraints, leader_counts)
  if suspects.size >= many_suspects {
    var is_skipped = find_redundant(constraints)
    for suspect in suspects { is_skipped[suspect] = false }

    led_by = led_by.map(ids => ids.filter(id => not is_skipped[id]))
  }

  var best: BitSet? = none, limit = suspects.size
  for suspect in suspects {
    circle = find_circle(suspect, limit, copy leader_counts, led_by, constraints) else continue
    limit = circle.count()
    best = circle
  }

  best
}

// For each rule, the constraints that it's a leader of. Those with the fewest leaders tend to be
// cheapest, and seeing them first rules out the others.
fn index_fewest_leaders_first(
  rule_count: Size,
  constraints: [Constraint],
  leader_counts: [Size],
) -> List<List<Size>> {
  proved require every constraint in constraints { constraint.fits(rule_count) }
  proved require leader_counts.size == constraints.size
  claim result.size == rule_count and every ids in result {
    every id in ids { id < constraints.size }
  }

  index_by(:leader, rule_count, constraints).map(ids => ids.sorted_by(id => leader_counts[id]))
}

// For each constraint, whether one of its several leaders has to come before the same followers
// anyway. The constraint that says so is always reached first and costs no more, so skipping this
// one changes no proposal.
fn find_redundant(constraints: [Constraint]) -> List<Bool> {
  claim result.size == constraints.size

  var only_leaders = Map<[Size], Set<Size>>()
  for constraint in constraints {
    if constraint.leaders is [leader] {
      only_leaders.get_or_insert(constraint.followers, Set()).add(leader)
    }
  }

  constraints.map(constraint => {
    constraint.leaders.size > 1
      and only_leaders.get(constraint.followers) is some(needed)
      and constraint.leaders.any(leader => needed.has(leader))
  })
}

// A constraint that can't be met until the suspect is. Its cost is how many constraints it takes to
// show that, though one that's needed in two places may be counted twice.
data Waiter { id: Size, cost: Size }

// Follows what waits for the suspect, cheapest first, until that includes the suspect itself. Gives
// up if that would take `limit` constraints. `free_counts` is how many of each constraint's leaders
// aren't held back, which at first is all of them.
fn find_circle(
  suspect: Size,
  limit: Size,
  take free_counts: List<Size>,
  led_by: [List<Size>],
  constraints: [Constraint],
) -> BitSet? {
  proved require suspect < constraints.size and free_counts.size == constraints.size
  proved require every constraint in constraints { constraint.fits(led_by.size) }
  proved require every ids in led_by {
    every id in ids { id < constraints.size }
  }

  // A rule's holder is the first waiter to hold it back.
  var holders = List<Waiter?>.filled(led_by.size, none)

  // For each rule, the cost of the cheapest waiter so far that would hold it back.
  var least_costs = List.filled(led_by.size, limit)
  var waiters = Heap.of([Waiter { id: suspect, cost: 0 }], is_cheaper), visited = List<Size>()
  for _ in 0..constraints.size {
    invariant holders.size == led_by.size and free_counts.size == constraints.size
    invariant least_costs.size == led_by.size
    invariant every each in waiters.items() { each.id < constraints.size }
    invariant every id in visited { id < constraints.size }

    waiter = try waiters.pop(is_cheaper)
    visited.push(waiter.id)
    for rule in constraints[waiter.id].followers {
      invariant every each in waiters.items() { each.id < constraints.size }

      if holders[rule] is not none { continue }
      holders[rule] = waiter
      for id in led_by[rule] {
        invariant every each in waiters.items() { each.id < constraints.size }

        if free_counts[id] > 1 {
          free_counts[id] -= 1
          continue
        }

        // It would cost more than this waiter, so it's usually too late to be of any use.
        followers = constraints[id].followers
        if id != suspect and followers.all(each => least_costs[each] <= waiter.cost + 1) {
          continue
        }

        cost = cost_of(constraints[id].leaders, holders, limit) else continue
        if id == suspect { return trace_back(suspect, visited, holders, constraints) }
        for each in followers { least_costs[each] = min(least_costs[each], cost) }

        waiters.push(Waiter { id, cost }, is_cheaper)
      }
    }
  }

  none
}

fn is_cheaper(a: Waiter, b: Waiter) -> Bool { a.cost < b.cost }

// The cost of a constraint whose leaders are all held back, if that's under the limit.
fn cost_of(leaders: [Size], holders: [Waiter?], limit: Size) -> Size? {
  proved require every rule in leaders { rule < holders.size }

  var cost = Size(1), counted = Set<Size>()
  for rule in leaders {
    holder = try holders[rule]
    if not counted.add(holder.id) { continue }
    if cost + holder.cost >= limit { return none }
    cost += holder.cost
  }

  cost
}

// The suspect, what holds back its leaders, what holds back theirs, and so on.
fn trace_back(
  suspect: Size,
  visited: [Size],
  holders: [Waiter?],
  constraints: [Constraint],
) -> BitSet {
  proved require suspect < constraints.size and every id in visited { id < constraints.size }
  proved require every constraint in constraints { constraint.fits(holders.size) }

  var circle = BitSet.of([suspect])
  for id in reverse visited + [suspect] {
    if not circle.has(id) { continue }
    for rule in constraints[id].leaders {
      if holders[rule] is some(holder) { circle.add(holder.id) }
    }
  }

  circle
}
