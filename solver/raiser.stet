// Builds an order from the bottom, always settling the latest rule that the others can do without.
//
// That isn't just the placer upside down. A rule may be one of several leaders and still be needed,
// because the other leaders all wait for it. So a placer keeps the unsettled rules in a working
// order, and a rule is tried by taking it back, to see whether the rest can be placed again.

import ./constraint { Constraint, gate_for }
import ./placer { Placer, index_leaders }

type Raiser {
  constraints: [Constraint],
  led_by: List<List<Size>>,
  is_settled: List<Bool>,
  // It has a gate for each rule, after the constraints. Those of the settled rules are shut.
  placer: Placer,
  // For each rule, some that are known to need it above them. Settling others never changes that,
  // so the rule isn't tried again until these have all been settled.
  dependents: List<List<Size>>,
}

// Some order has to meet the constraints.
pub fn raise(rule_count: Size, constraints: [Constraint]) -> List<Size> {
  gated = constraints + List.filled_by(rule_count, rule => gate_for(rule))
  var raiser = Raiser.new(rule_count, constraints, gated)
  var unsettled = List.filled_by(rule_count, rule => Size(rule))
  var order = List.filled(rule_count, Size(0))
  for position in reverse 0..rule_count {
    order[position] = unsettled.remove(raiser.settle_latest(unsettled))
  }

  order
}

fn Raiser.new(rule_count: Size, constraints: [Constraint], gated: [Constraint]) -> Raiser {
  var placer = Placer.new(rule_count, gated)
  for gate in constraints.size..gated.size { placer.waive(gate) }

  Raiser {
    constraints,
    led_by: index_leaders(rule_count, constraints),
    is_settled: List.filled(rule_count, false),
    placer,
    dependents: List.filled(rule_count, List<Size>()),
  }
}

// Returns where the rule that it settled is in `unsettled`.
fn Raiser.settle_latest(edit self, unsettled: [Size]) -> Size {
  for at, rule in reverse unsettled {
    if not @has_known_dependent(rule) and @try_to_settle(rule) { return at }
  }

  // The last rule of the placer's own order can always be settled.
  never
}

fn Raiser.has_known_dependent(edit self, rule: Size) -> Bool {
  while @dependents[rule].last() is some(dependent) {
    decreases @dependents[rule].size

    if not @is_settled[dependent] { return true }
    _ = @dependents[rule].pop()
  }

  false
}

// Settles the rule below all of the other unsettled ones, or else notes some that need it.
fn Raiser.try_to_settle(edit self, rule: Size) -> Bool {
  // A rule that's needed is usually the only leader left, which is much quicker to see.
  @dependents[rule] = @stranded(rule, leader => leader == rule or @is_settled[leader])
  if not @dependents[rule].is_empty() { return false }

  gate = Size(@constraints.size + rule)
  @placer.shut_gate(gate)
  @dependents[rule] = @stranded(rule, leader => not @placer.has_placed(leader))
  if not @dependents[rule].is_empty() {
    @placer.waive(gate)
    return false
  }

  @is_settled[rule] = true
  true
}

// The unsettled followers of the constraints that this rule leads, where every leader is gone.
fn Raiser.stranded(self, rule: Size, is_gone: fn(Size) -> Bool) -> List<Size> {
  var found = List<Size>()
  for id in @led_by[rule] {
    if not @constraints[id].leaders.all(leader => is_gone(leader)) { continue }
    for follower in @constraints[id].followers {
      if not @is_settled[follower] { found.push(follower) }
    }
  }

  found
}
