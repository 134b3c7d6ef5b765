// Builds an order from the bottom, always settling the latest rule that the others can do without.
//
// That isn't just the placer upside down. A rule may be one of several leaders and still be needed,
// because the other leaders all wait for it. So a lineup keeps the unsettled rules in a working
// order, and each rule is tried there, to see whether the rest can be placed without it.

part proofs/raiser

import ./constraint {
  Constraint, has_no_repeat, is_ascending, is_order, is_solution, max_list_size,
}
import ./lineup { Lineup, is_start, is_unsettled, must_precede, order_is_start }
import ./placer { Placer, complete_order_is_right, stuck_means_no_order }

type Raiser {
  lineup: Lineup,
  // For each rule, some that are known to need it above them. Settling others never changes that,
  // so the rule isn't tried again until these have all been settled.
  dependents: List<List<Size>>,
}

pub fn raise(rule_count: Size, constraints: [Constraint]) -> List<Size> {
  proved require every constraint in constraints { constraint.fits(rule_count) }
  proved require any order: List<Size> { is_solution(order, rule_count, constraints) }
  claim result.size == rule_count and result.all(rule => rule < rule_count)
  claim is_solution(result, rule_count, constraints)
  claim keeps_latest_lowest(result, constraints)

  var raiser = Raiser.new(rule_count, constraints)
  var unsettled = List.filled_by(rule_count, rule => Size(rule))
  var order = List.filled(rule_count, Size(0))
  for position in reverse 0..rule_count {
    // From here down, the order is final, and no solution ends in later rules.
    invariant is_settled_from(position, order, raiser.lineup.is_settled, constraints)

    spec was_settled = raiser.lineup.is_settled
    spec before = order
    at = raiser.settle_latest(unsettled)
    order[position] = unsettled.remove(at)
    proof settling_extends(position, before, order[position], was_settled, constraints)
  }

  proof all_settled_is_right(order, raiser.lineup.is_settled, constraints)
  order
}

fn Raiser.new(rule_count: Size, constraints: [Constraint]) -> Raiser {
  proved require every constraint in constraints { constraint.fits(rule_count) }
  proved require any order: List<Size> { is_solution(order, rule_count, constraints) }
  claim result.is_valid() and identical(result.lineup.constraints, constraints)
  claim result.lineup.is_settled.size == rule_count
    and every is_settled in result.lineup.is_settled { not is_settled }

  placer = Placer.new(rule_count, constraints)
  prove every order: List<Size> {
    if is_solution(order, rule_count, constraints) { not placer.is_stuck() }
  } by {
    if placer.is_stuck() { stuck_means_no_order(placer, order) }
  }

  proof complete_order_is_right(placer)
  Raiser {
    lineup: Lineup.new(placer.order, constraints),
    dependents: List.filled(rule_count, List<Size>()),
  }
}

// Returns where the rule that it settled is in `unsettled`.
fn Raiser.settle_latest(edit self, unsettled: [Size]) -> Size {
  proved require @is_valid()
    and unsettled.size > 0
    and lists_unsettled(unsettled, @lineup.is_settled)
  claim @is_valid()
    and identical(@lineup.constraints, old @lineup.constraints)
    and result < unsettled.size
  claim @lineup.is_settled == (old @lineup.is_settled).with_item_at(unsettled[result], true)
  claim has_leaders_left(unsettled[result], @lineup.constraints, old @lineup.is_settled)
  claim every at in result + 1..unsettled.size {
    is_needed(unsettled[at], @lineup.constraints, old @lineup.is_settled)
  }

  for at, rule in reverse unsettled {
    invariant @is_valid()
      and identical(@lineup.constraints, old @lineup.constraints)
      and @lineup.is_settled == old @lineup.is_settled
    invariant every later in at..unsettled.size {
      is_needed(unsettled[later], @lineup.constraints, @lineup.is_settled)
    }

    prove unsettled.has(rule)
    proof order_is_start(@lineup)
    proof start_has_leaders(@lineup.order, rule, @lineup.constraints, @lineup.is_settled)
    if @has_known_dependent(rule) { continue }
    @dependents[rule] = @lineup.try_to_settle(rule)
    if @dependents[rule].is_empty() { return at }
  }

  // The last rule of the lineup's own order can always be settled.
  proof order_is_start(@lineup)
  prove unsettled.has(unsettled[0]) and @lineup.order.has(unsettled[0])
  proof last_is_not_needed(@lineup.order, @lineup.constraints, @lineup.is_settled)
  prove unsettled.has(@lineup.order[@lineup.order.size - 1])
  never
}

fn Raiser.has_known_dependent(edit self, rule: Size) -> Bool {
  proved require @is_valid() and rule < @lineup.is_settled.size
  claim @is_valid()
  claim if result { is_needed(rule, @lineup.constraints, @lineup.is_settled) }

  while @dependents[rule].last() is some(dependent) {
    decreases @dependents[rule].size

    if not @lineup.is_settled[dependent] { return true }
    _ = @dependents[rule].pop()
  }

  false
}

// The claim on `raise` is written in terms of these definitions, which are never compiled.

// Where any other solution last differs from this order, the other has the earlier rule.
pub spec fn keeps_latest_lowest(order: [Size], constraints: [Constraint]) -> Bool {
  every other: List<Size> {
    if is_solution(other, order.size, constraints) { is_later_from(0, order, other) }
  }
}

pub spec fn is_later_from(position: Int, order: [Size], other: [Size]) -> Bool {
  order.size == other.size and every at, rule in order {
    if at >= position and every below in at + 1..order.size { order[below] == other[below] } {
      other[at] <= rule
    }
  }
}
