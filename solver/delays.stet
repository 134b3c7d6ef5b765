// Explains an order that the solver found: which rules it passed over, and why.

import ./constraint { Constraint }

// A rule that was passed over, where it ended up, and the constraints that were holding it back
// when its turn came.
pub data Delay { rule: Size, position: Size, held_by: List<Size> }

// Returns the delays, in the rules' current order.
pub fn find_delays(order: [Size], constraints: [Constraint]) -> List<Delay> {
  // A rule's turn is the first position that went to it, or to a rule that used to follow it.
  var positions = List.filled(order.size, Size(0)), turns = List<Size>()
  for position, rule in order {
    positions[rule] = position
    while turns.size <= rule { turns.push(position) }
  }

  var delays =
    List.filled_by(order.size, rule => Delay { rule, position: positions[rule], held_by: [] })
  for id, constraint in constraints {
    if constraint.followers.is_empty() { continue }
    met_at = constraint.leaders.map(rule => positions[rule]).min()
      else panic("a constraint that's met has a leader for its followers")

    for rule in constraint.followers {
      if turns[rule] <= met_at { delays[rule].held_by.push(id) }
    }
  }

  delays.retain(delay => delay.position > turns[delay.rule])
  delays
}
