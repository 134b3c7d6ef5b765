// Builds an order from the top, always placing the earliest rule that no constraint holds back.
//
// Placing a rule can only free other rules, so no choice ever has to be undone. If the placer gets
// stuck, no order meets the constraints.

import bitset { BitSet }
import ./constraint { Constraint }

// A constraint is met once one of its leaders is placed.
type State = open | met | waived

pub type Placer {
  pub readonly constraints: [Constraint],
  states: List<State>,
  // For each rule, the constraints that it's a leader of. Copies of the placer share this.
  led_by: Frozen<List<List<Size>>>,
  // For each rule, how many times the open constraints name it as a follower.
  holds: List<Int>,
  // The rules that have no holds, and aren't placed yet.
  ready: BitSet,
  pub readonly order: List<Size>,
}

// Returns a placer that has placed all that it can.
pub fn Placer.new(rule_count: Size, constraints: [Constraint]) -> Placer {
  holds = count_holds(rule_count, constraints)
  var placer = Placer {
    constraints,
    states: List.filled(constraints.size, State.open),
    led_by: Frozen.of(index_leaders(rule_count, constraints)),
    ready: without_holds(holds),
    holds,
    order: [],
  }

  placer.place_ready_rules()
  placer
}

pub fn Placer.is_complete(self) -> Bool { @order.size == @holds.size }

// Gives up on a constraint, and places the rules that this frees.
pub fn Placer.waive(edit self, id: Size) {
  if @states[id] == :open { @release_followers(id) }
  @states[id] = :waived
  @place_ready_rules()
}

fn Placer.place_ready_rules(edit self) {
  while @ready.first_from(0) is some(rule) { @place(rule) }
}

fn Placer.place(edit self, rule: Size) {
  @ready.remove(rule)
  @order.push(rule)
  for at in 0..@led_by[rule].size {
    id = @led_by[rule][at]
    if @states[id] == :open {
      @release_followers(id)
      @states[id] = :met
    }
  }
}

fn Placer.release_followers(edit self, id: Size) {
  for rule in @constraints[id].followers {
    @holds[rule] -= 1
    if @holds[rule] == 0 { @ready.add(rule) }
  }
}

fn count_holds(rule_count: Size, constraints: [Constraint]) -> List<Int> {
  var holds = List.filled(rule_count, 0)
  for constraint in constraints {
    for rule in constraint.followers { holds[rule] += 1 }
  }

  holds
}

fn index_leaders(rule_count: Size, constraints: [Constraint]) -> List<List<Size>> {
  var led_by = List.filled(rule_count, List<Size>())
  for id, constraint in constraints {
    for rule in constraint.leaders { led_by[rule].push(id) }
  }

  led_by
}

fn without_holds(holds: [Int]) -> BitSet {
  var rules = BitSet.new()
  for rule, count in holds {
    if count == 0 { rules.add(rule) }
  }

  rules
}
