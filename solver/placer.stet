// Builds an order from the top, always placing the earliest rule that no constraint holds back.
//
// Placing a rule can only free other rules, so no choice ever has to be undone. If the placer gets
// stuck, no order meets the constraints.

import bitset { BitSet }
import ./constraint { Constraint }

// A constraint is open until one of its leaders is placed, or it's waived.
pub type Placer {
  constraints: [Constraint],
  is_open: List<Bool>,
  // For each rule, the constraints that it's a leader of.
  led_by: List<List<Size>>,
  // For each rule, how many times the open constraints name it as a follower.
  holds: List<Int>,
  // The rules that have no holds, and aren't placed yet.
  ready: BitSet,
  pub readonly order: List<Size>,
}

// Returns a placer that has placed all that it can, under the constraints that are in force.
pub fn Placer.new(rule_count: Size, constraints: [Constraint], in_force: [Bool]) -> Placer {
  holds = count_holds(rule_count, constraints, in_force)
  var placer = Placer {
    constraints,
    is_open: in_force,
    led_by: index_leaders(rule_count, constraints, in_force),
    ready: without_holds(holds),
    holds,
    order: [],
  }

  placer.place_ready_rules()
  placer
}

pub fn Placer.is_complete(self) -> Bool { @order.size == @holds.size }

// Gives up on a constraint, and places the rules that this frees.
pub fn Placer.waive(edit self, id: Size) {
  @close(id)
  @place_ready_rules()
}

fn Placer.place_ready_rules(edit self) {
  while @ready.first_from(0) is some(rule) { @place(rule) }
}

fn Placer.place(edit self, rule: Size) {
  @ready.remove(rule)
  @order.push(rule)
  for at in 0..@led_by[rule].size { @close(@led_by[rule][at]) }
}

fn Placer.close(edit self, id: Size) {
  if not @is_open[id] { return }
  @is_open[id] = false
  for rule in @constraints[id].followers {
    @holds[rule] -= 1
    if @holds[rule] == 0 { @ready.add(rule) }
  }
}

fn count_holds(rule_count: Size, constraints: [Constraint], in_force: [Bool]) -> List<Int> {
  var holds = List.filled(rule_count, 0)
  for id, constraint in constraints {
    if not in_force[id] { continue }
    for rule in constraint.followers { holds[rule] += 1 }
  }

  holds
}

fn index_leaders(
  rule_count: Size,
  constraints: [Constraint],
  in_force: [Bool],
) -> List<List<Size>> {
  var led_by = List.filled(rule_count, List<Size>())
  for id, constraint in constraints {
    if not in_force[id] { continue }
    for rule in constraint.leaders { led_by[rule].push(id) }
  }

  led_by
}

fn without_holds(holds: [Int]) -> BitSet {
  var rules = BitSet.new()
  for rule, count in holds {
    if count == 0 { rules.add(rule) }
  }

  rules
}
