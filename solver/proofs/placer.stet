// What a placer keeps true, and the lemmas that show it. None of this is compiled.

part of placer

pub spec fn Placer.is_waived(self, id: Int) -> Bool {
  0 <= id < @states.size and @states[id] == :waived
}

// The order meets each constraint that hasn't been waived.
pub spec fn Placer.allows(self, order: [Size]) -> Bool {
  every id, constraint in @constraints { @is_waived(id) or constraint.is_met_by(order) }
}

// It has placed all that it can.
pub spec fn Placer.is_at_rest(self) -> Bool { @ready.items().size == 0 }

pub spec fn Placer.is_stuck(self) -> Bool { @is_at_rest() and @order.size != @rule_count }

pub spec fn Placer.is_valid(self) -> Bool {
  @has_right_sizes()
    and is_index_by(:leader, @led_by, @constraints)
    and @has_right_holds()
    and @has_right_ready_rules()
    and @order.all_distinct(rule => Int(rule))
    and @has_placed_a_leader_where_met()
    and @has_placed_no_leader_where_open()
    and @allows(@order)
    and passes_only_held_rules(@order, @constraints)
}

pub proof fn complete_order_is_right(placer: Placer) {
  require placer.is_valid(), placer.is_complete()
  claim is_order(placer.order, placer.rule_count)
  claim placer.allows(placer.order)

  pigeonhole_in_range(placer.order, rule => Int(rule), 0, placer.rule_count)
}

pub proof fn stuck_means_no_order(placer: Placer, order: [Size]) {
  require placer.is_valid(), placer.is_stuck()
  claim not (is_order(order, placer.rule_count) and placer.allows(order))

  pigeonhole_in_range(placer.order, rule => Int(rule), 0, placer.rule_count)
  if is_order(order, placer.rule_count) and placer.allows(order) {
    has_placed_start_of(placer, order, order.size)
    pigeonhole(range_list(0, placer.rule_count), rule => rule, placer.order.map(each => Int(each)))
  }
}

// In an order that works, each rule is freed by those above it, so a placer gets to all of them.
proof fn has_placed_start_of(placer: Placer, order: [Size], end: Int) {
  require placer.is_valid(), placer.is_at_rest(), every rule in order { rule < placer.rule_count }
  require placer.allows(order), 0 <= end <= order.size
  claim every at in 0..end { placer.order.has(order[at]) }

  if end > 0 { has_placed_start_of(placer, order, end - 1) }
}

proof fn earlier_rules_are_held(placer: Placer, first_ready: Size) {
  require placer.is_valid(), placer.ready.items().first() == first_ready
  claim passes_only_held_rules(placer.order + [first_ready], placer.constraints)

  // No earlier rule is ready, so each is placed or held back.
  earliest_is_first(placer.ready.items())
}

spec fn Placer.has_right_sizes(self) -> Bool {
  @states.size == @constraints.size
    and @led_by.size == @rule_count
    and @holds.size == @rule_count
    and every constraint in @constraints { constraint.fits(@holds.size) }
}

spec fn Placer.has_right_holds(self) -> Bool {
  every rule in 0..@holds.size {
    @holds[rule] == holds_on(rule, @constraints, @states, @constraints.size)
  }
}

spec fn Placer.has_right_ready_rules(self) -> Bool {
  is_heap_of_earliest(@ready.items())
    and (every rule in @order { rule < @holds.size and @holds[rule] == 0 })
    and every rule: Size {
      is_ready = rule < @holds.size and @holds[rule] == 0 and not @order.has(rule)
      @ready.items().count_of(rule) == if is_ready { 1 } else { 0 }
    }
}

spec fn Placer.has_placed_a_leader_where_met(self) -> Bool {
  every id in 0..@constraints.size {
    if @states[id] == :met {
      any rule in @order { @constraints[id].leaders.has(rule) }
    }
  }
}

spec fn Placer.has_placed_no_leader_where_open(self) -> Bool {
  every id in 0..@constraints.size {
    if @states[id] == :open {
      every rule in @order { not @constraints[id].leaders.has(rule) }
    }
  }
}

// The two have the same rules and constraints, and have waived the same ones.
spec fn Placer.has_same_problem(self, other: Placer) -> Bool {
  @rule_count == other.rule_count
    and identical(@constraints, other.constraints)
    and every id in 0..@constraints.size { @is_waived(id) == other.is_waived(id) }
}

// How many times the open constraints before `end` name this rule as a follower.
spec fn holds_on(rule: Size, constraints: [Constraint], states: [State], end: Int) -> Int {
  claim result >= 0
  claim if end <= constraints.size and end <= states.size {
    (result > 0) == any id in 0..end { states[id] == :open and constraints[id].followers.has(rule) }
  }

  if end <= 0 or end > constraints.size or end > states.size { return 0 }
  last = if states[end - 1] == :open { constraints[end - 1].followers.count_of(rule) } else { 0 }
  holds_on(rule, constraints, states, end - 1) + last
}
