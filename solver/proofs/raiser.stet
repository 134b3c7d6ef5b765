// What a raiser keeps true, and the lemmas that show it. None of this is compiled.

part of raiser

// A working order could begin with these rules, and none of them is settled.
spec fn is_start(start: [Size], constraints: [Constraint], is_settled: [Bool]) -> Bool {
  (every rule in start { is_unsettled(rule, is_settled) })
    and every constraint in constraints { constraint.is_met_by(start) }
}

spec fn is_unsettled(rule: Size, is_settled: [Bool]) -> Bool {
  rule < is_settled.size and not is_settled[rule]
}

// However the unsettled rules are placed, the dependent never comes without the rule above it.
spec fn must_precede(
  rule: Size,
  dependent: Size,
  constraints: [Constraint],
  is_settled: [Bool],
) -> Bool {
  every start: List<Size> {
    if is_start(start, constraints, is_settled) {
      every at, placed in start {
        if placed == dependent {
          any above in 0..at { start[above] == rule }
        }
      }
    }
  }
}

spec fn is_needed(rule: Size, constraints: [Constraint], is_settled: [Bool]) -> Bool {
  any dependent: Size {
    is_unsettled(dependent, is_settled) and must_precede(rule, dependent, constraints, is_settled)
  }
}

// Each constraint that the rule follows has some other leader that isn't settled.
spec fn has_leaders_left(rule: Size, constraints: [Constraint], is_settled: [Bool]) -> Bool {
  every constraint in constraints {
    if constraint.followers.has(rule) {
      any leader in constraint.leaders { leader != rule and is_unsettled(leader, is_settled) }
    }
  }
}

spec fn lists_unsettled(rules: [Size], is_settled: [Bool]) -> Bool {
  is_ascending(rules) and every rule: Size { rules.has(rule) == is_unsettled(rule, is_settled) }
}

// These are the constraints, and then a gate for each rule.
spec fn is_gated(gated: [Constraint], constraints: [Constraint], rule_count: Int) -> Bool {
  gated.size == constraints.size + rule_count and every id, constraint in gated {
    if id < constraints.size {
      identical(constraint, constraints[id])
    } else {
      constraint.is_gate() and constraint.followers[0] == id - constraints.size
    }
  }
}

// The placer has waived just the gates of the unsettled rules, and has placed all that it can.
spec fn admits(placer: Placer, constraints: [Constraint], is_settled: [Bool]) -> Bool {
  placer.is_valid()
    and placer.is_at_rest()
    and placer.rule_count == is_settled.size
    and is_gated(placer.constraints, constraints, is_settled.size)
    and every id in 0..placer.constraints.size {
      placer.is_waived(id) == (id >= constraints.size and not is_settled[id - constraints.size])
    }
}

spec fn Raiser.is_valid(self) -> Bool {
  @has_right_sizes()
    and admits(@placer, @constraints, @is_settled)
    and (every rule: Size { @placer.order.has(rule) == is_unsettled(rule, @is_settled) })
    and @knows_dependents()
}

spec fn Raiser.has_right_sizes(self) -> Bool {
  @placer.rule_count == @is_settled.size
    and @led_by.size == @is_settled.size
    and (every constraint in @constraints { constraint.fits(@placer.rule_count) })
    and is_leader_index(@led_by, @constraints)
}

spec fn Raiser.knows_dependents(self) -> Bool {
  are_dependents(@dependents, @constraints, @is_settled)
}

spec fn are_dependents(
  dependents: [List<Size>],
  constraints: [Constraint],
  is_settled: [Bool],
) -> Bool {
  dependents.size == is_settled.size and every rule: Size {
    if rule < dependents.size {
      all_depend_on(rule, dependents[rule], constraints, is_settled)
    }
  }
}

spec fn all_depend_on(
  rule: Size,
  dependents: [Size],
  constraints: [Constraint],
  is_settled: [Bool],
) -> Bool {
  every dependent in dependents {
    dependent < is_settled.size and must_precede(rule, dependent, constraints, is_settled)
  }
}

spec fn relies_on(constraint: Constraint, rule: Size, placed: [Size]) -> Bool {
  constraint.leaders.has(rule)
    and every leader in constraint.leaders { leader == rule or not placed.has(leader) }
}

spec fn strands_any(
  constraint: Constraint,
  rule: Size,
  placed: [Size],
  is_settled: [Bool],
) -> Bool {
  relies_on(constraint, rule, placed)
    and any follower in constraint.followers { is_unsettled(follower, is_settled) }
}

spec fn is_stranded(
  follower: Size,
  rule: Size,
  placed: [Size],
  constraints: [Constraint],
  is_settled: [Bool],
) -> Bool {
  is_unsettled(follower, is_settled) and any constraint in constraints {
    relies_on(constraint, rule, placed) and constraint.followers.has(follower)
  }
}

// It lists only stranded rules, and isn't empty if there are any.
spec fn lists_stranded(
  found: [Size],
  rule: Size,
  placed: [Size],
  constraints: [Constraint],
  is_settled: [Bool],
) -> Bool {
  (every follower in found { is_stranded(follower, rule, placed, constraints, is_settled) })
    and (found.size > 0
      or every constraint in constraints { not strands_any(constraint, rule, placed, is_settled) })
}

// Whatever can be placed without this rule has been.
spec fn has_all_without(
  rule: Size,
  placed: [Size],
  constraints: [Constraint],
  is_settled: [Bool],
) -> Bool {
  every start: List<Size> {
    if is_start(start, constraints, is_settled) {
      every at, each in start {
        placed.has(each) or any above in 0..=at { start[above] == rule }
      }
    }
  }
}

// From this position down, the order has just the settled rules, each with its leaders above it,
// and no solution that agrees with it below has a later rule in any of those positions.
spec fn is_settled_from(
  position: Int,
  order: [Size],
  is_settled: [Bool],
  constraints: [Constraint],
) -> Bool {
  0 <= position <= order.size
    and order.size == is_settled.size
    and has_settled_from(position, order, is_settled)
    and is_led_from(position, order, constraints)
    and every other: List<Size> {
      if is_solution(other, order.size, constraints) { is_later_from(position, order, other) }
    }
}

spec fn has_settled_from(position: Int, order: [Size], is_settled: [Bool]) -> Bool {
  (every at, rule in order {
    at < position or (rule < is_settled.size and is_settled[rule])
  })
    and every rule, is_done in is_settled {
      if is_done {
        any at, placed in order { at >= position and placed == rule }
      }
    }
}

spec fn is_led_from(position: Int, order: [Size], constraints: [Constraint]) -> Bool {
  every at, rule in order {
    every constraint in constraints {
      if at >= position and constraint.followers.has(rule) {
        any leader in constraint.leaders {
          leader < order.size and every below in at..order.size { order[below] != leader }
        }
      }
    }
  }
}

proof fn order_is_start(raiser: Raiser) {
  require raiser.is_valid()
  claim is_start(raiser.placer.order, raiser.constraints, raiser.is_settled)
  claim raiser.placer.order.all_distinct(rule => Int(rule))
}

proof fn start_has_leaders(
  start: [Size],
  rule: Size,
  constraints: [Constraint],
  is_settled: [Bool],
) {
  require is_start(start, constraints, is_settled),
    start.has(rule),
    start.all_distinct(each => Int(each))
  claim has_leaders_left(rule, constraints, is_settled)
}

proof fn last_is_not_needed(start: [Size], constraints: [Constraint], is_settled: [Bool]) {
  require is_start(start, constraints, is_settled), start.all_distinct(each => Int(each))
  require 0 < start.size <= 1 << 48,
    every rule: Size {
      if is_unsettled(rule, is_settled) { start.has(rule) }
    }

  claim not is_needed(start[start.size - 1], constraints, is_settled)
}

proof fn places_start(
  placer: Placer,
  start: [Size],
  constraints: [Constraint],
  is_settled: [Bool],
) {
  require admits(placer, constraints, is_settled), is_start(start, constraints, is_settled)
  claim every rule in start { placer.order.has(rule) }

  has_placed_start_of(placer, start, start.size)
}

proof fn places_no_settled(placer: Placer, constraints: [Constraint], is_settled: [Bool]) {
  require admits(placer, constraints, is_settled)
  claim every rule in placer.order { is_unsettled(rule, is_settled) }
}

proof fn has_all_free_rules(
  placer: Placer,
  rule: Size,
  constraints: [Constraint],
  is_settled: [Bool],
) {
  require rule < is_settled.size, admits(placer, constraints, is_settled.with_item_at(rule, true))
  claim has_all_without(rule, placer.order, constraints, is_settled)

  prove every start: List<Size> {
    if is_start(start, constraints, is_settled) {
      every at, each in start {
        placer.order.has(each) or any above in 0..=at { start[above] == rule }
      }
    }
  } by {
    end = start.find_where(each => each == rule) else start.size
    places_start(placer, start[..end], constraints, is_settled.with_item_at(rule, true))
  }
}

proof fn stranded_are_dependents(
  placed: [Size],
  rule: Size,
  found: [Size],
  constraints: [Constraint],
  is_settled: [Bool],
) {
  require has_all_without(rule, placed, constraints, is_settled)
  require lists_stranded(found, rule, placed, constraints, is_settled)
  claim all_depend_on(rule, found, constraints, is_settled)
  claim if found.size > 0 { is_needed(rule, constraints, is_settled) }
}

// If the rule strands nobody, each of the others is freed by those that used to be above it.
proof fn places_the_rest(
  placer: Placer,
  rule: Size,
  start: [Size],
  end: Int,
  constraints: [Constraint],
  is_settled: [Bool],
) {
  require rule < is_settled.size, admits(placer, constraints, is_settled.with_item_at(rule, true))
  require is_start(start, constraints, is_settled), 0 <= end <= start.size
  require every constraint in constraints {
    not strands_any(constraint, rule, placer.order, is_settled)
  }

  claim every at in 0..end { start[at] == rule or placer.order.has(start[at]) }

  if end > 0 {
    places_the_rest(placer, rule, start, end - 1, constraints, is_settled)
    next = start[end - 1]
    left_out_means_held(placer, next)
  }
}

proof fn settling_extends(
  position: Int,
  order: [Size],
  rule: Size,
  is_settled: [Bool],
  constraints: [Constraint],
) {
  require position >= 0,
    is_settled_from(position + 1, order, is_settled, constraints),
    order.size <= 1 << 48
  require is_unsettled(rule, is_settled), has_leaders_left(rule, constraints, is_settled)
  require every later: Size {
    if later > rule and is_unsettled(later, is_settled) {
      is_needed(later, constraints, is_settled)
    }
  }

  claim is_settled_from(
    position,
    order.with_item_at(position, rule),
    is_settled.with_item_at(rule, true),
    constraints,
  )

  longer = order.with_item_at(position, rule)
  prove every other: List<Size> {
    if is_solution(other, order.size, constraints) { is_later_from(position, longer, other) }
  } by {
    if every below in position + 1..order.size { order[below] == other[below] } {
      solution_has_no_needed_rule(other, position, is_settled, constraints)
    }
  }
}

proof fn solution_has_no_needed_rule(
  order: [Size],
  position: Int,
  is_settled: [Bool],
  constraints: [Constraint],
) {
  require is_solution(order, is_settled.size, constraints), 0 <= position < order.size <= 1 << 48
  require has_settled_from(position + 1, order, is_settled)
  claim is_unsettled(order[position], is_settled)
    and not is_needed(order[position], constraints, is_settled)

  has_no_repeat(order, order.size)
  start = order[..position + 1]
  prove is_start(start, constraints, is_settled)
}

proof fn all_settled_is_right(order: [Size], is_settled: [Bool], constraints: [Constraint]) {
  require is_settled_from(0, order, is_settled, constraints),
    lists_unsettled([], is_settled),
    order.size <= 1 << 48
  claim is_solution(order, order.size, constraints)
}
