// Builds an order from the bottom, always settling the latest rule that the others can do without.
//
// That isn't just the placer upside down. A rule may be one of several leaders and still be needed,
// because the other leaders all wait for it. So a placer keeps the unsettled rules in a working
// order, and a rule is tried by taking it back, to see whether the rest can be placed again.

part proofs/raiser

import ./constraint { Constraint, gate_for, has_no_repeat, is_ascending, is_order, is_solution }
import ./placer { Placer, has_placed_start_of, index_leaders, is_leader_index, left_out_means_held }

type Raiser {
  constraints: [Constraint],
  led_by: List<List<Size>>,
  is_settled: List<Bool>,
  // It has a gate for each rule, after the constraints. Those of the settled rules are shut.
  placer: Placer,
  // For each rule, some that are known to need it above them. Settling others never changes that,
  // so the rule isn't tried again until these have all been settled.
  dependents: List<List<Size>>,
}

pub fn raise(rule_count: Size, constraints: [Constraint]) -> List<Size> {
  proved require every constraint in constraints { constraint.fits(rule_count) }
  proved require any order: List<Size> { is_solution(order, rule_count, constraints) }
  claim result.size == rule_count and result.all(rule => rule < rule_count)
  claim is_solution(result, rule_count, constraints)
  claim keeps_latest_lowest(result, constraints)

  gated = constraints + List.filled_by(rule_count, rule => gate_for(rule))
  var raiser = Raiser.new(rule_count, constraints, gated)
  var unsettled = List.filled_by(rule_count, rule => Size(rule))
  var order = List.filled(rule_count, Size(0))
  for position in reverse 0..rule_count {
    invariant unsettled.size == position and lists_unsettled(unsettled, raiser.is_settled)

    // From here down, the order is final, and no solution ends in later rules.
    invariant is_settled_from(position, order, raiser.is_settled, constraints)

    spec was_settled = raiser.is_settled
    spec before = order
    at = raiser.settle_latest(unsettled)
    order[position] = unsettled.remove(at)
    proof settling_extends(position, before, order[position], was_settled, constraints)
  }

  proof all_settled_is_right(order, raiser.is_settled, constraints)
  order
}

fn Raiser.new(rule_count: Size, constraints: [Constraint], gated: [Constraint]) -> Raiser {
  proved require every constraint in constraints { constraint.fits(rule_count) }
  proved require is_gated(gated, constraints, rule_count)
  proved require any order: List<Size> { is_solution(order, rule_count, constraints) }
  claim result.is_valid() and identical(result.constraints, constraints)
  claim result.is_settled.size == rule_count
    and every is_settled in result.is_settled { not is_settled }

  var placer = Placer.new(rule_count, gated)
  for gate in constraints.size..gated.size {
    invariant placer.is_valid() and placer.is_at_rest()

    placer.waive(gate)
  }

  prove every order: List<Size> {
    if is_solution(order, rule_count, constraints) {
      every rule: Size { placer.order.has(rule) == (rule < rule_count) }
    }
  } by {
    has_placed_start_of(placer, order, order.size)
  }

  Raiser {
    constraints,
    led_by: index_leaders(rule_count, constraints),
    is_settled: List.filled(rule_count, false),
    placer,
    dependents: List.filled(rule_count, List<Size>()),
  }
}

// Returns where the rule that it settled is in `unsettled`.
fn Raiser.settle_latest(edit self, unsettled: [Size]) -> Size {
  proved require @is_valid() and unsettled.size > 0 and lists_unsettled(unsettled, @is_settled)
  claim @is_valid() and identical(@constraints, old @constraints) and result < unsettled.size
  claim @is_settled == (old @is_settled).with_item_at(unsettled[result], true)
  claim has_leaders_left(unsettled[result], @constraints, old @is_settled)
  claim every at in result + 1..unsettled.size {
    is_needed(unsettled[at], @constraints, old @is_settled)
  }

  for at, rule in reverse unsettled {
    invariant @is_valid()
      and identical(@constraints, old @constraints)
      and @is_settled == old @is_settled
    invariant every later in at..unsettled.size {
      is_needed(unsettled[later], @constraints, @is_settled)
    }

    prove unsettled.has(rule)
    proof order_is_start(self)
    proof start_has_leaders(@placer.order, rule, @constraints, @is_settled)
    if not @has_known_dependent(rule) and @try_to_settle(rule) { return at }
  }

  // The last rule of the placer's own order can always be settled.
  proof order_is_start(self)
  prove unsettled.has(unsettled[0]) and @placer.order.has(unsettled[0])
  proof last_is_not_needed(@placer.order, @constraints, @is_settled)
  prove unsettled.has(@placer.order[@placer.order.size - 1])
  never
}

fn Raiser.has_known_dependent(edit self, rule: Size) -> Bool {
  proved require @is_valid() and rule < @is_settled.size
  claim @is_valid()
  claim if result { is_needed(rule, @constraints, @is_settled) }

  while @dependents[rule].last() is some(dependent) {
    decreases @dependents[rule].size

    if not @is_settled[dependent] { return true }
    _ = @dependents[rule].pop()
  }

  false
}

// Settles the rule below all of the other unsettled ones, or else notes some that need it.
fn Raiser.try_to_settle(edit self, rule: Size) -> Bool {
  proved require @is_valid() and rule < @is_settled.size and not @is_settled[rule]
  claim @is_valid() and identical(@constraints, old @constraints)
  claim @is_settled
    == if result { (old @is_settled).with_item_at(rule, true) } else { old @is_settled }
  claim result or is_needed(rule, @constraints, @is_settled)

  // A rule that's needed is usually the only leader left, which is much quicker to see.
  @dependents[rule] = @stranded_by(rule)
  proof stranded_are_dependents(@placer.order, rule, @dependents[rule], @constraints, @is_settled)
  if not @dependents[rule].is_empty() { return false }

  spec start = @placer.order
  proof order_is_start(old self)
  gate = Size(@constraints.size + rule)
  @placer.shut_gate(gate)
  @dependents[rule] = @stranded_by(rule)
  proof has_all_free_rules(@placer, rule, @constraints, @is_settled)
  proof stranded_are_dependents(@placer.order, rule, @dependents[rule], @constraints, @is_settled)
  if not @dependents[rule].is_empty() {
    @placer.waive(gate)
    proof places_start(@placer, start, @constraints, @is_settled)
    proof places_no_settled(@placer, @constraints, @is_settled)
    return false
  }

  proof places_the_rest(@placer, rule, start, start.size, @constraints, @is_settled)
  @is_settled[rule] = true
  proof places_no_settled(@placer, @constraints, @is_settled)
  true
}

// The unsettled followers of this rule that have no other leader in the placer's order.
fn Raiser.stranded_by(self, rule: Size) -> List<Size> {
  proved require @has_right_sizes()
    and @placer.is_valid()
    and @placer.is_at_rest()
    and rule < @is_settled.size
  claim lists_stranded(result, rule, @placer.order, @constraints, @is_settled)

  var found = List<Size>()
  for done, id in @led_by[rule] {
    invariant every each in found {
      is_stranded(each, rule, @placer.order, @constraints, @is_settled)
    }

    invariant if found.size == 0 {
      every earlier in 0..done {
        not strands_any(@constraints[@led_by[rule][earlier]], rule, @placer.order, @is_settled)
      }
    }

    if @constraints[id].leaders.any(other => other != rule and @placer.has_placed(other)) {
      continue
    }

    spec was_empty = found.size == 0
    for at, follower in @constraints[id].followers {
      invariant if found.size == 0 {
        was_empty and every earlier in 0..at { @is_settled[@constraints[id].followers[earlier]] }
      }

      if not @is_settled[follower] { found.push(follower) }
    }
  }

  found
}

// The claim on `raise` is written in terms of these definitions, which are never compiled.

// Where any other solution last differs from this order, the other has the earlier rule.
pub spec fn keeps_latest_lowest(order: [Size], constraints: [Constraint]) -> Bool {
  every other: List<Size> {
    if is_solution(other, order.size, constraints) { is_later_from(0, order, other) }
  }
}

pub spec fn is_later_from(position: Int, order: [Size], other: [Size]) -> Bool {
  order.size == other.size and every at, rule in order {
    if at >= position and every below in at + 1..order.size { order[below] == other[below] } {
      other[at] <= rule
    }
  }
}
