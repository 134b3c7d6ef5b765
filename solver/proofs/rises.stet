// Why one pass over the constraints finds all that needed each rule. None of this is compiled.

part of rises

spec fn is_running_max(turns: [Size], positions: [Size]) -> Bool {
  turns.size <= positions.size and every rule, turn in turns {
    (every earlier in 0..=rule { positions[earlier] <= turn })
      and any earlier in 0..=rule { positions[earlier] == turn }
  }
}

proof fn turns_are_right(turns: [Size], positions: [Size], order: [Size]) {
  require is_running_max(turns, positions), turns.size == order.size, positions.size == order.size
  require every position, rule in order { rule < order.size and positions[rule] == position }
  require every rule, position in positions { position < order.size and order[position] == rule }
  claim every rule, turn in turns { turn == last_turn_of(rule, order) }
}

proof fn first_follower_decides(constraint: Constraint, order: [Size], due_at: Int, led_at: Int) {
  require 0 <= led_at < due_at < order.size
  require constraint.leaders.has(order[led_at]), constraint.followers.has(order[due_at])
  require every at in 0..due_at { not constraint.followers.has(order[at]) }
  claim every rule: Size {
    needs(constraint, rule, order, last_turn_of(rule, order))
      == (rule == order[led_at]
        and due_at <= last_turn_of(rule, order)
        and every at in 0..due_at { order[at] == rule or not constraint.leaders.has(order[at]) })
  }
}
