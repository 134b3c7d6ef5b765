// Explains a lowered order: which rules were passed, and what held each of them back.

import ./constraint { Constraint, followers_ascend, is_ascending, is_order }
import ./index { find_positions }
import ./shift { Shift }

// Returns a shift for each rule that was passed, in the rules' current order. Its reasons are the
// constraints that were holding it back at its first turn.
pub fn find_delays(order: [Size], constraints: [Constraint]) -> List<Shift> {
  proved require is_order(order, order.size)
  proved require every constraint in constraints {
    constraint.fits(order.size) and constraint.is_met_by(order)
  }

  claim are_delays_of(result, order, constraints)

  positions = find_positions(order)
  turns = find_first_turns(order)
  var delays =
    List.filled_by(order.size, rule => Shift { rule, position: positions[rule], reasons: [] })
  for id, constraint in constraints {
    invariant every rule, delay in delays {
      delay.rule == rule
        and delay.position == positions[rule]
        and lists_holds(delay, order, constraints, id)
    }

    if constraint.followers.is_empty() { continue }

    // It's met, so its followers have a leader.
    prove constraint.followers.has(order[positions[constraint.followers[0]]])
    met_at = constraint.leaders.map(rule => positions[rule]).min() else never

    prove every rule in constraint.followers {
      constraint.holds_back(rule, order, first_turn_of(rule, order)) == (turns[rule] <= met_at)
    }

    proof followers_ascend(constraint)
    for at, rule in constraint.followers {
      invariant every other, delay in delays {
        delay.rule == other
          and delay.position == positions[other]
          and lists_holds(
            delay,
            order,
            constraints,
            if constraint.followers[..at].has(delay.rule) { id + 1 } else { id },
          )
      }

      prove not constraint.followers[..at].has(rule)
      prove every reason in delays[rule].reasons { reason < id }
      if turns[rule] <= met_at { delays[rule].reasons.push(id) }
    }
  }

  delays.retain(delay => delay.position > turns[delay.rule])
  delays
}

fn find_first_turns(order: [Size]) -> List<Size> {
  proved require is_order(order, order.size)
  claim result.size == order.size
  claim every rule, turn in result { turn == first_turn_of(rule, order) }

  var turns = List<Size>()
  for position, rule in order {
    invariant every earlier, turn in turns { turn == first_turn_of(earlier, order) }

    while turns.size <= rule {
      invariant turns.size <= order.size and every done in 0..position { order[done] < turns.size }

      turns.push(position)
    }
  }

  turns
}

// The claims above are written in terms of these definitions, which are never compiled.

// A rule's first turn is the first position that went to it, or to a rule that used to follow it.
pub spec fn first_turn_of(rule: Int, order: [Size]) -> Int {
  order.find_where(placed => placed >= rule) else order.size
}

// It lists just those of the constraints before `end` that held it back at its first turn.
pub spec fn lists_holds(delay: Shift, order: [Size], constraints: [Constraint], end: Int) -> Bool {
  is_ascending(delay.reasons) and every id: Size {
    delay.reasons.has(id)
      == (id < end
        and id < constraints.size
        and constraints[id].holds_back(delay.rule, order, first_turn_of(delay.rule, order)))
  }
}

pub spec fn is_delay_of(delay: Shift, order: [Size], constraints: [Constraint]) -> Bool {
  first_turn_of(delay.rule, order) < delay.position < order.size
    and order[delay.position] == delay.rule
    and lists_holds(delay, order, constraints, constraints.size)
}

pub spec fn are_delays_of(delays: [Shift], order: [Size], constraints: [Constraint]) -> Bool {
  (every delay in delays { is_delay_of(delay, order, constraints) })
    and (every at, delay in delays {
      every earlier in 0..at { delays[earlier].rule < delay.rule }
    })
    and every position, rule in order {
      if first_turn_of(rule, order) < position {
        any delay in delays { delay.rule == rule }
      }
    }
}
