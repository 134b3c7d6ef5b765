// Explains an order that the solver found: which rules it passed over, and why.

import ./constraint { Constraint, followers_ascend, is_ascending, is_order }
import ./index { find_positions }

// A rule that was passed over, where it ended up, and the constraints that were holding it back
// when its turn came.
pub data Delay { rule: Size, position: Size, held_by: List<Size> }

// Returns the delays, in the rules' current order.
pub fn find_delays(order: [Size], constraints: [Constraint]) -> List<Delay> {
  proved require is_order(order, order.size)
  proved require every constraint in constraints {
    constraint.fits(order.size) and constraint.is_met_by(order)
  }

  claim are_delays_of(result, order, constraints)

  positions = find_positions(order)
  turns = find_turns(order)
  var delays =
    List.filled_by(order.size, rule => Delay { rule, position: positions[rule], held_by: [] })
  for id, constraint in constraints {
    invariant every rule, delay in delays {
      delay.rule == rule
        and delay.position == positions[rule]
        and delay.lists_holds(order, constraints, id)
    }

    if constraint.followers.is_empty() { continue }

    // It's met, so its followers have a leader.
    prove constraint.followers.has(order[positions[constraint.followers[0]]])
    met_at = constraint.leaders.map(rule => positions[rule]).min() else never

    prove every rule in constraint.followers {
      constraint.holds_back(rule, order, turn_of(rule, order)) == (turns[rule] <= met_at)
    }

    proof followers_ascend(constraint)
    for at, rule in constraint.followers {
      invariant every other, delay in delays {
        delay.rule == other
          and delay.position == positions[other]
          and delay.lists_holds(
            order,
            constraints,
            if constraint.followers[..at].has(delay.rule) { id + 1 } else { id },
          )
      }

      prove not constraint.followers[..at].has(rule)
      prove every held in delays[rule].held_by { held < id }
      if turns[rule] <= met_at { delays[rule].held_by.push(id) }
    }
  }

  delays.retain(delay => delay.position > turns[delay.rule])
  delays
}

fn find_turns(order: [Size]) -> List<Size> {
  proved require is_order(order, order.size)
  claim result.size == order.size
  claim every rule, turn in result { turn == turn_of(rule, order) }

  var turns = List<Size>()
  for position, rule in order {
    invariant every earlier, turn in turns { turn == turn_of(earlier, order) }

    while turns.size <= rule {
      invariant turns.size <= order.size and every done in 0..position { order[done] < turns.size }

      turns.push(position)
    }
  }

  turns
}

// The claims above are written in terms of these definitions, which are never compiled.

// A rule's turn is the first position that went to it, or to a rule that used to follow it.
pub spec fn turn_of(rule: Int, order: [Size]) -> Int {
  order.find_where(placed => placed >= rule) else order.size
}

// It lists just those of the constraints before `end` that held it back at its turn.
pub spec fn Delay.lists_holds(self, order: [Size], constraints: [Constraint], end: Int) -> Bool {
  is_ascending(@held_by) and every id: Size {
    @held_by.has(id)
      == (id < end
        and id < constraints.size
        and constraints[id].holds_back(@rule, order, turn_of(@rule, order)))
  }
}

pub spec fn Delay.is_right(self, order: [Size], constraints: [Constraint]) -> Bool {
  turn_of(@rule, order) < @position < order.size
    and order[@position] == @rule
    and @lists_holds(order, constraints, constraints.size)
}

pub spec fn are_delays_of(delays: [Delay], order: [Size], constraints: [Constraint]) -> Bool {
  (every delay in delays { delay.is_right(order, constraints) })
    and (every at, delay in delays {
      every earlier in 0..at { delays[earlier].rule < delay.rule }
    })
    and every position, rule in order {
      if turn_of(rule, order) < position {
        any delay in delays { delay.rule == rule }
      }
    }
}
