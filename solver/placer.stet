// Builds an order from the top, always placing the earliest rule that no constraint holds back.
//
// Placing a rule can only free other rules, so no choice ever has to be undone. If the placer gets
// stuck, no order meets the constraints.

part proofs/placer

import ./constraint {
  Constraint, followers_ascend, is_order, is_placed_or_held, passes_only_held_rules,
}
import ./earliest { earliest_is_first, is_earlier, is_heap_of_earliest }
import ./index { index_by, is_index_by }

// A constraint is met once one of its leaders is placed.
type State = open | met | waived

pub type Placer {
  pub readonly rule_count: Size,
  pub readonly constraints: [Constraint],
  states: List<State>,
  // For each rule, the constraints that it's a leader of. Copies of the placer share this.
  led_by: Frozen<List<List<Size>>>,
  // For each rule, how many times the open constraints name it as a follower.
  holds: List<Size>,
  // The rules that have no holds, and aren't placed yet.
  ready: Heap<Size>,
  pub readonly order: List<Size>,
} where order.all(rule => rule < rule_count)

// Returns a placer that has placed all that it can.
pub fn Placer.new(rule_count: Size, constraints: [Constraint]) -> Placer {
  proved require every constraint in constraints { constraint.fits(rule_count) }
  claim result.is_valid() and result.is_at_rest()
  claim result.rule_count == rule_count
  claim identical(result.constraints, constraints)
  claim every id in 0..constraints.size { not result.is_waived(id) }

  holds = count_holds(rule_count, constraints)
  var placer = Placer {
    rule_count,
    constraints,
    states: List.filled(constraints.size, State.open),
    led_by: Frozen.of(index_by(:leader, rule_count, constraints)),
    ready: without_holds(holds),
    holds,
    order: [],
  }

  placer.place_ready_rules()
  placer
}

pub fn Placer.is_complete(self) -> Bool { @order.size == @rule_count }

// Gives up on a constraint, and places the rules that this frees.
pub fn Placer.waive(edit self, id: Size) {
  proved require @is_valid() and id < @constraints.size
  claim @is_valid() and @is_at_rest()
  claim @rule_count == (old self).rule_count and identical(@constraints, old @constraints)
  claim every other in 0..@constraints.size {
    @is_waived(other) == (other == id or (old self).is_waived(other))
  }

  @close(id, :waived)
  @place_ready_rules()
}

fn Placer.place_ready_rules(edit self) {
  proved require @is_valid()
  claim @is_valid() and @is_at_rest() and @has_same_problem(old self)

  for position in @order.size..@rule_count {
    invariant @is_valid() and @has_same_problem(old self) and @order.size == position

    rule = @ready.peek() else return
    @place(rule)
  }

  proof pigeonhole_in_range(@order, placed => Int(placed), 0, @rule_count)
}

fn Placer.place(edit self, rule: Size) {
  // Being a plain `require`, this proves the `where`, and so that `reorder` can look up each rule.
  require rule < @rule_count
  proved require @is_valid() and @ready.items().first() == rule
  claim @is_valid() and @has_same_problem(old self)
  claim @order == old @order + [rule]

  proof earlier_rules_are_held(self, rule)
  @ready.pop(is_earlier)
  @order.push(rule)
  for at in 0..@led_by[rule].size {
    invariant @has_right_sizes() and @has_same_problem(old self)
    invariant @has_right_holds() and @has_right_ready_rules()
    invariant @has_placed_a_leader_where_met()
    invariant every id in 0..@states.size {
      if @states[id] == :open { (old @states)[id] == :open }
    }

    invariant every done in 0..at { @states[@led_by[rule][done]] != :open }

    id = @led_by[rule][at]
    if @states[id] == :open { @close(id, :met) }
  }
}

fn Placer.close(edit self, id: Size, state: State) {
  proved require @has_right_sizes()
    and @has_right_holds()
    and @has_right_ready_rules()
    and state != :open
    and id < @constraints.size
  claim @has_right_sizes() and @has_right_holds() and @has_right_ready_rules()
  claim @states == (old @states).with_item_at(id, state)

  if @states[id] == :open { @release_followers(id) }
  @states[id] = state
}

fn Placer.release_followers(edit self, id: Size) {
  proved require @has_right_sizes()
    and id < @constraints.size
    and every rule in @constraints[id].followers { @holds[rule] > 0 }
  claim @holds.size == old @holds.size
  claim every rule in 0..@holds.size {
    @holds[rule] == (old @holds)[rule] - @constraints[id].followers.count_of(rule)
  }

  claim if is_heap_of_earliest((old @ready).items()) { is_heap_of_earliest(@ready.items()) }
  claim every rule: Size {
    is_freed = rule < @holds.size and @holds[rule] <= 0 < (old @holds)[rule]
    @ready.items().count_of(rule)
      == (old @ready).items().count_of(rule) + if is_freed { 1 } else { 0 }
  }

  for rule in @constraints[id].followers {
    @holds[rule] -= 1
    if @holds[rule] == 0 { @ready.push(rule, is_earlier) }
  }
}

fn count_holds(rule_count: Size, constraints: [Constraint]) -> List<Size> {
  proved require every constraint in constraints { constraint.fits(rule_count) }
  claim result.size == rule_count
  claim every rule in 0..rule_count {
    result[rule] == constraints.sum(each => each.followers.count_of(rule))
  }

  var holds = List.filled(rule_count, Size(0))
  for id, constraint in constraints {
    invariant holds.size == rule_count and every count in holds { count <= id }

    proof followers_ascend(constraint)
    spec before = holds
    for at, rule in constraint.followers {
      invariant holds.size == rule_count and every other, count in holds {
        count <= if any done in 0..at { constraint.followers[done] == other } { id + 1 } else { id }
      }

      invariant every other in 0..rule_count {
        holds[other] == before[other] + constraint.followers[..at].count_of(other)
      }

      // With `+= 1`, `stet add` would call this guard unproved, as it does any on a counter.
      holds[rule] = Size(holds[rule] + 1)
    }
  }

  holds
}

fn without_holds(holds: [Size]) -> Heap<Size> {
  claim is_heap_of_earliest(result.items())
  claim every rule: Size {
    result.items().count_of(rule) == if rule < holds.size and holds[rule] == 0 { 1 } else { 0 }
  }

  var rules = Heap<Size>()
  for rule, count in holds {
    if count == 0 { rules.push(rule, is_earlier) }
  }

  rules
}
