// What a raiser keeps true, and the lemmas that show it. None of this is compiled.

part of raiser

spec fn is_needed(rule: Size, constraints: [Constraint], is_settled: [Bool]) -> Bool {
  any dependent: Size {
    is_unsettled(dependent, is_settled) and must_precede(rule, dependent, constraints, is_settled)
  }
}

// Each constraint that the rule follows has some other leader that isn't settled.
spec fn has_leaders_left(rule: Size, constraints: [Constraint], is_settled: [Bool]) -> Bool {
  every constraint in constraints {
    if constraint.followers.has(rule) {
      any leader in constraint.leaders { leader != rule and is_unsettled(leader, is_settled) }
    }
  }
}

spec fn lists_unsettled(rules: [Size], is_settled: [Bool]) -> Bool {
  is_ascending(rules) and every rule: Size { rules.has(rule) == is_unsettled(rule, is_settled) }
}

spec fn Raiser.is_valid(self) -> Bool {
  @lineup.is_valid() and are_dependents(@dependents, @lineup.constraints, @lineup.is_settled)
}

spec fn are_dependents(
  dependents: [List<Size>],
  constraints: [Constraint],
  is_settled: [Bool],
) -> Bool {
  dependents.size == is_settled.size and every rule: Size {
    if rule < dependents.size {
      all_depend_on(rule, dependents[rule], constraints, is_settled)
    }
  }
}

spec fn all_depend_on(
  rule: Size,
  dependents: [Size],
  constraints: [Constraint],
  is_settled: [Bool],
) -> Bool {
  every dependent in dependents {
    dependent < is_settled.size and must_precede(rule, dependent, constraints, is_settled)
  }
}

// From this position down, the order has just the settled rules, each with its leaders above it,
// and no solution that agrees with it below has a later rule in any of those positions.
spec fn is_settled_from(
  position: Int,
  order: [Size],
  is_settled: [Bool],
  constraints: [Constraint],
) -> Bool {
  0 <= position <= order.size
    and order.size == is_settled.size
    and has_settled_from(position, order, is_settled)
    and is_led_from(position, order, constraints)
    and every other: List<Size> {
      if is_solution(other, order.size, constraints) { is_later_from(position, order, other) }
    }
}

spec fn has_settled_from(position: Int, order: [Size], is_settled: [Bool]) -> Bool {
  (every at, rule in order {
    at < position or (rule < is_settled.size and is_settled[rule])
  })
    and every rule, is_done in is_settled {
      if is_done {
        any at, placed in order { at >= position and placed == rule }
      }
    }
}

spec fn is_led_from(position: Int, order: [Size], constraints: [Constraint]) -> Bool {
  every at, rule in order {
    every constraint in constraints {
      if at >= position and constraint.followers.has(rule) {
        any leader in constraint.leaders {
          leader < order.size and every below in at..order.size { order[below] != leader }
        }
      }
    }
  }
}

proof fn start_has_leaders(
  start: [Size],
  rule: Size,
  constraints: [Constraint],
  is_settled: [Bool],
) {
  require is_start(start, constraints, is_settled),
    start.has(rule),
    start.all_distinct(each => Int(each))
  claim has_leaders_left(rule, constraints, is_settled)
}

proof fn last_is_not_needed(start: [Size], constraints: [Constraint], is_settled: [Bool]) {
  require is_start(start, constraints, is_settled), start.all_distinct(each => Int(each))
  require 0 < start.size <= max_list_size,
    every rule: Size {
      if is_unsettled(rule, is_settled) { start.has(rule) }
    }

  claim not is_needed(start[start.size - 1], constraints, is_settled)
}

proof fn settling_extends(
  position: Int,
  order: [Size],
  rule: Size,
  is_settled: [Bool],
  constraints: [Constraint],
) {
  require position >= 0,
    is_settled_from(position + 1, order, is_settled, constraints),
    order.size <= max_list_size
  require is_unsettled(rule, is_settled), has_leaders_left(rule, constraints, is_settled)
  require every later: Size {
    if later > rule and is_unsettled(later, is_settled) {
      is_needed(later, constraints, is_settled)
    }
  }

  claim is_settled_from(
    position,
    order.with_item_at(position, rule),
    is_settled.with_item_at(rule, true),
    constraints,
  )

  longer = order.with_item_at(position, rule)
  prove every other: List<Size> {
    if is_solution(other, order.size, constraints) { is_later_from(position, longer, other) }
  } by {
    if every below in position + 1..order.size { order[below] == other[below] } {
      solution_has_no_needed_rule(other, position, is_settled, constraints)
    }
  }
}

proof fn solution_has_no_needed_rule(
  order: [Size],
  position: Int,
  is_settled: [Bool],
  constraints: [Constraint],
) {
  require is_solution(order, is_settled.size, constraints),
    0 <= position < order.size <= max_list_size
  require has_settled_from(position + 1, order, is_settled)
  claim is_unsettled(order[position], is_settled)
    and not is_needed(order[position], constraints, is_settled)

  has_no_repeat(order, order.size)
  start = order[..position + 1]
  prove is_start(start, constraints, is_settled)
}

proof fn all_settled_is_right(order: [Size], is_settled: [Bool], constraints: [Constraint]) {
  require is_settled_from(0, order, is_settled, constraints),
    lists_unsettled([], is_settled),
    order.size <= max_list_size
  claim is_solution(order, order.size, constraints)
}
