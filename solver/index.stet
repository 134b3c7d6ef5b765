// Lists that are looked up by rule.

import ./constraint { Constraint, has_no_repeat, is_order }

// The part that a rule has in a constraint.
pub type Role = leader | follower

// For each rule, the constraints in which it has this role, in ascending order.
pub fn index_by(role: Role, rule_count: Size, constraints: [Constraint]) -> List<List<Size>> {
  proved require every constraint in constraints { constraint.fits(rule_count) }
  claim result.size == rule_count and is_index_by(role, result, constraints)

  var index = List.filled(rule_count, List<Size>())
  for id, constraint in constraints {
    spec before = index
    rules = if role == :leader { constraint.leaders[..] } else { constraint.followers[..] }
    for at, rule in rules {
      invariant every each: Size {
        every other: Size {
          if each < rule_count {
            index[each].has(other)
              == (before[each].has(other) or (other == id and rules[..at].has(each)))
          }
        }
      }

      index[rule].push(id)
    }
  }

  index
}

// For each rule, where it is in the order.
pub fn find_positions(order: [Size]) -> List<Size> {
  proved require is_order(order, order.size)
  claim result.size == order.size
  claim every position, rule in order { result[rule] == position }
  claim every rule, position in result { position < order.size and order[position] == rule }

  proof has_no_repeat(order, order.size)
  var positions = List.filled(order.size, Size(0))
  for position, rule in order { positions[rule] = position }

  positions
}

// The claims above are written in terms of these definitions, which are never compiled.

pub spec fn is_index_by(role: Role, index: [List<Size>], constraints: [Constraint]) -> Bool {
  every rule: Size {
    every id: Size {
      if rule < index.size {
        index[rule].has(id) == (id < constraints.size and has_role(rule, role, constraints[id]))
      }
    }
  }
}

spec fn has_role(rule: Size, role: Role, constraint: Constraint) -> Bool {
  match role {
    :leader => constraint.leaders.has(rule)
    :follower => constraint.followers.has(rule)
  }
}
