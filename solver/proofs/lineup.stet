// What a lineup keeps true, and the lemmas that show it. None of this is compiled.

part of lineup

// A working order could begin with these rules, and none of them is settled.
pub spec fn is_start(start: [Size], constraints: [Constraint], is_settled: [Bool]) -> Bool {
  (every rule in start { is_unsettled(rule, is_settled) })
    and every constraint in constraints { constraint.is_met_by(start) }
}

pub spec fn is_unsettled(rule: Size, is_settled: [Bool]) -> Bool {
  rule < is_settled.size and not is_settled[rule]
}

// However the unsettled rules are placed, the dependent never comes without the rule above it.
pub spec fn must_precede(
  rule: Size,
  dependent: Size,
  constraints: [Constraint],
  is_settled: [Bool],
) -> Bool {
  every start: List<Size> {
    if is_start(start, constraints, is_settled) {
      every at, placed in start {
        if placed == dependent {
          any above in 0..at { start[above] == rule }
        }
      }
    }
  }
}

// It has all of the unsettled rules.
pub spec fn Lineup.is_valid(self) -> Bool {
  @is_sound() and every rule: Size {
    if is_unsettled(rule, @is_settled) { @order.has(rule) }
  }
}

// This also holds while some rules are taken back.
spec fn Lineup.is_sound(self) -> Bool {
  @is_well_formed()
    and is_start(@order, @constraints, @is_settled)
    and @order.all_distinct(rule => Int(rule))
    and (every rule, is_placed in @is_placed { is_placed == @order.has(rule) })
    and every id, constraint in @constraints {
      if @is_live(id) { leads_first(@first_leaders[id], constraint, @order) }
    }
}

spec fn Lineup.is_well_formed(self) -> Bool {
  @led_by.size == @is_settled.size
    and @followed_by.size == @is_settled.size
    and @is_placed.size == @is_settled.size
    and @held_by.size == @is_settled.size
    and @first_leaders.size == @constraints.size
    and (every constraint in @constraints { constraint.fits(@is_settled.size) })
    and is_index_by(:leader, @led_by, @constraints)
    and is_index_by(:follower, @followed_by, @constraints)
    and every id, first in @first_leaders {
      if first is some(leader) { @constraints[id].leaders.has(leader) }
    }
}

// The constraint still has a follower to lead.
spec fn Lineup.is_live(self, id: Int) -> Bool {
  0 <= id < @constraints.size
    and any follower in @constraints[id].followers { is_unsettled(follower, @is_settled) }
}

spec fn Lineup.has_met(self, id: Int) -> Bool {
  0 <= id < @first_leaders.size and @first_leaders[id] is some(leader) and @order.has(leader)
}

// None of the constraint's leaders is in the list without this one at or above it.
spec fn leads_first(first: Size?, constraint: Constraint, rules: [Size]) -> Bool {
  every at, rule in rules {
    if constraint.leaders.has(rule) {
      any above in 0..=at { first == rules[above] }
    }
  }
}

spec fn is_free(rule: Size, placed: [Size], constraints: [Constraint]) -> Bool {
  every constraint in constraints {
    if constraint.followers.has(rule) {
      any leader in placed { constraint.leaders.has(leader) }
    }
  }
}

spec fn Lineup.can_place(self, rule: Size) -> Bool {
  is_unsettled(rule, @is_settled) and not @order.has(rule) and is_free(rule, @order, @constraints)
}

spec fn Lineup.has_or_took_all(self, taken: [Size]) -> Bool {
  (every rule in taken { rule < @is_settled.size }) and every rule: Size {
    if is_unsettled(rule, @is_settled) { @order.has(rule) or taken.has(rule) }
  }
}

// Each constraint that isn't met would be, in time and by its first leader, if these went back.
spec fn Lineup.can_put_back(self, taken: [Size]) -> Bool {
  every id, constraint in @constraints {
    if @is_live(id) and not @has_met(id) {
      constraint.is_met_by(taken)
        and leads_first(@first_leaders[id], constraint, taken)
        and if @first_leaders[id] is some(leader) { is_unsettled(leader, @is_settled) }
    }
  }
}

// It has only placed more rules since then, and changed the first leaders of what they met.
spec fn Lineup.has_gone_on_from(self, earlier: Lineup) -> Bool {
  (every rule in earlier.order { @order.has(rule) })
    and @first_leaders.size == earlier.first_leaders.size
    and every id, first in @first_leaders { first == earlier.first_leaders[id] or @has_met(id) }
}

spec fn Lineup.was_held_by_any(self, rule: Size, ids: [Size]) -> Bool {
  rule < @held_by.size
    and @held_by[rule] < @constraints.size
    and @constraints[@held_by[rule]].followers.has(rule)
    and ids.has(@held_by[rule])
}

spec fn Lineup.is_still_held(self, rule: Size) -> Bool {
  rule < @held_by.size
    and @held_by[rule] < @constraints.size
    and @constraints[@held_by[rule]].followers.has(rule)
    and not @has_met(@held_by[rule])
}

// Each other rule that's waiting is either held back or a candidate.
spec fn Lineup.knows_holds_except(self, except: Size, candidates: [Size]) -> Bool {
  (every rule in candidates { rule < @is_settled.size }) and every rule: Size {
    if rule != except and is_unsettled(rule, @is_settled) and not @order.has(rule) {
      candidates.has(rule) or @is_still_held(rule)
    }
  }
}

// No other rule could be placed next.
spec fn is_stuck_without(
  rule: Size,
  placed: [Size],
  constraints: [Constraint],
  is_settled: [Bool],
) -> Bool {
  every other: Size {
    if other != rule and is_unsettled(other, is_settled) and not placed.has(other) {
      not is_free(other, placed, constraints)
    }
  }
}

spec fn relies_on(constraint: Constraint, rule: Size, placed: [Size]) -> Bool {
  every leader in constraint.leaders { leader == rule or not placed.has(leader) }
}

pub proof fn order_is_start(lineup: Lineup) {
  require lineup.is_valid()
  claim is_start(lineup.order, lineup.constraints, lineup.is_settled)
  claim lineup.order.all_distinct(rule => Int(rule))
}

proof fn splitting_is_sound(before: Lineup, after: Lineup, taken: [Size]) {
  require before.is_valid(), before.order == after.order + taken
  require identical(after, Lineup { ..before, order: after.order, is_placed: after.is_placed })
  require after.is_placed.size == before.is_placed.size
  require every rule, is_placed in after.is_placed {
    is_placed == (before.is_placed[rule] and not taken.has(rule))
  }

  claim after.is_sound() and after.can_put_back(taken)
}

// Whatever can be placed without the rule has been.
proof fn has_all_above(
  rule: Size,
  start: [Size],
  end: Int,
  placed: [Size],
  constraints: [Constraint],
  is_settled: [Bool],
) {
  require is_stuck_without(rule, placed, constraints, is_settled)
  require is_start(start, constraints, is_settled), 0 <= end <= start.size
  require every at in 0..end { start[at] != rule }
  claim every at in 0..end { placed.has(start[at]) }

  if end > 0 {
    has_all_above(rule, start, end - 1, placed, constraints, is_settled)
  }
}

proof fn stranded_are_dependents(
  placed: [Size],
  rule: Size,
  found: [Size],
  constraints: [Constraint],
  is_settled: [Bool],
) {
  require is_stuck_without(rule, placed, constraints, is_settled)
  require every each in found {
    any constraint in constraints {
      constraint.followers.has(each) and relies_on(constraint, rule, placed)
    }
  }

  claim every each in found { must_precede(rule, each, constraints, is_settled) }

  prove every start: List<Size> {
    if is_start(start, constraints, is_settled) {
      every at, each in start {
        placed.has(each) or any above in 0..=at { start[above] == rule }
      }
    }
  } by {
    end = start.find_where(each => each == rule) else start.size
    has_all_above(rule, start, end, placed, constraints, is_settled)
  }
}
