// The one kind of demand that the solver knows. Rules are numbered from 0, in their current order.
//
// The solver's claims call only spec functions, even to compare two numbers. One that calls
// ordinary code only holds if that code returns, and then a user's `must not panic` can't use it to
// rule out a guard (test/released.sh).

// The most items that a list can have in running code. A proof's lists have no limit, so a lemma
// that needs a position in one to be a `Size` requires this, which any real list meets.
pub const max_list_size = 1 << 48

// Each of the followers has to come after at least one of the leaders.
//
// For an example, the leaders are the rules that get it right, and the followers are those that
// misjudge it. A fixed precedence has one of each.
pub data Constraint { leaders: List<Size>, followers: List<Size> }
  where every at in 1..followers.size { followers[at - 1] < followers[at] }

// Whether it names only rules that are in the list.
pub spec fn Constraint.fits(self, rule_count: Int) -> Bool {
  (every rule in @leaders { rule < rule_count }) and every rule in @followers { rule < rule_count }
}

// The order may be unfinished, and then this is about the followers that it has so far.
pub spec fn Constraint.is_met_by(self, order: [Size]) -> Bool {
  every at in 0..order.size {
    if @followers.has(order[at]) {
      any earlier in 0..at { @leaders.has(order[earlier]) }
    }
  }
}

// The rule is a follower, and no leader is above this position.
pub spec fn Constraint.holds_back(self, rule: Size, order: [Size], position: Int) -> Bool {
  @followers.has(rule) and every at, placed in order {
    if at < position { not @leaders.has(placed) }
  }
}

// Each position went to the earliest rule that was left, of those that no constraint held back.
pub spec fn passes_only_held_rules(order: [Size], constraints: [Constraint]) -> Bool {
  every position, placed in order {
    every rule: Size {
      if rule < placed { is_placed_or_held(rule, order, position, constraints) }
    }
  }
}

pub spec fn is_placed_or_held(
  rule: Size,
  order: [Size],
  position: Int,
  constraints: [Constraint],
) -> Bool {
  (any at, placed in order { at < position and placed == rule })
    or any constraint in constraints { constraint.holds_back(rule, order, position) }
}

// Whether this has each of the rules exactly once.
pub spec fn is_order(order: [Size], rule_count: Int) -> Bool {
  order.size == rule_count
    and (every rule in order { rule < rule_count })
    and every rule in 0..rule_count {
      any placed in order { placed == rule }
    }
}

pub spec fn is_solution(order: [Size], rule_count: Int, constraints: [Constraint]) -> Bool {
  is_order(order, rule_count) and every constraint in constraints { constraint.is_met_by(order) }
}

pub spec fn is_ascending(ids: [Size]) -> Bool {
  every at, id in ids {
    every earlier in 0..at { ids[earlier] < id }
  }
}

pub proof fn has_no_repeat(order: [Size], rule_count: Int) {
  require is_order(order, rule_count)
  claim every at, rule in order {
    every above in 0..at { order[above] != rule }
  }

  pigeonhole(range_list(0, rule_count), rule => rule, order.map(each => Int(each)))
}

pub proof fn followers_ascend(constraint: Constraint) { claim is_ascending(constraint.followers) }
