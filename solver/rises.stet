// Explains a raised order: which rules passed others, and what needed each of them higher.

part proofs/rises

import ./constraint { Constraint, is_ascending, is_order, is_solution }
import ./index { find_positions }
import ./shift { Shift }

// Returns a shift for each rule that passed another, in the rules' current order. Its reasons are
// the constraints that needed it higher than its last turn.
pub fn find_rises(order: [Size], constraints: [Constraint]) -> List<Shift> {
  proved require is_solution(order, order.size, constraints)
  proved require every constraint in constraints { constraint.fits(order.size) }
  claim are_rises_of(result, order, constraints)

  positions = find_positions(order)
  turns = find_last_turns(positions)
  proof turns_are_right(turns, positions, order)
  var rises =
    List.filled_by(order.size, rule => Shift { rule, position: positions[rule], reasons: [] })
  for id, constraint in constraints {
    invariant every rule, rise in rises {
      rise.rule == rule
        and rise.position == positions[rule]
        and lists_needs(rise, order, constraints, id)
    }

    // Only its first leader can be needed, and only if no other is above its first follower.
    due_at = constraint.followers.map(rule => positions[rule]).min() else continue
    leader = constraint.leaders.min_by(rule => positions[rule]) else never
    is_alone = constraint.leaders.all(rule => rule == leader or positions[rule] >= due_at)
    prove is_alone
      == every at in 0..due_at { order[at] == leader or not constraint.leaders.has(order[at]) }
    proof first_follower_decides(constraint, order, due_at, positions[leader])
    prove every reason in rises[leader].reasons { reason < id }
    if is_alone and due_at <= turns[leader] { rises[leader].reasons.push(id) }
  }

  rises.retain(rise => rise.position < turns[rise.rule])
  rises
}

fn find_last_turns(positions: [Size]) -> List<Size> {
  claim is_running_max(result, positions) and result.size == positions.size

  var turns = List<Size>()
  for position in positions { turns.push(max(position, turns.last() else position)) }

  turns
}

// The claims above are written in terms of these definitions, which are never compiled.

// A rule's last turn is the last position that went to it, or to a rule that used to precede it.
pub spec fn last_turn_of(rule: Int, order: [Size]) -> Int {
  order.find_last_where(placed => placed <= rule) else -1
}

// Some follower at or above this position has no leader above it but this rule.
pub spec fn needs(constraint: Constraint, rule: Size, order: [Size], position: Int) -> Bool {
  any at, placed in order {
    at <= position and constraint.followers.has(placed) and every above in 0..at {
      order[above] == rule or not constraint.leaders.has(order[above])
    }
  }
}

// It lists just those of the constraints before `end` that needed it higher at its last turn.
pub spec fn lists_needs(rise: Shift, order: [Size], constraints: [Constraint], end: Int) -> Bool {
  is_ascending(rise.reasons) and every id: Size {
    rise.reasons.has(id)
      == (id < end
        and id < constraints.size
        and needs(constraints[id], rise.rule, order, last_turn_of(rise.rule, order)))
  }
}

pub spec fn are_rises_of(rises: [Shift], order: [Size], constraints: [Constraint]) -> Bool {
  (every rise in rises {
    rise.position < last_turn_of(rise.rule, order)
      and rise.position < order.size
      and order[rise.position] == rise.rule
      and lists_needs(rise, order, constraints, constraints.size)
  })
    and (every at, rise in rises {
      every earlier in 0..at { rises[earlier].rule < rise.rule }
    })
    and every position, rule in order {
      if position < last_turn_of(rule, order) {
        any rise in rises { rise.rule == rule }
      }
    }
}
