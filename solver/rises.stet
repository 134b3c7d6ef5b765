// Explains an order that the raiser found: which rules it passed over, and why. It works from the
// bottom up, so a rule that it delays is one that rises.

import ./constraint { Constraint }
import ./delays { Delay, find_positions }

// Returns the delays, in the rules' current order.
pub fn find_rises(order: [Size], constraints: [Constraint]) -> List<Delay> {
  positions = find_positions(order)
  turns = find_turns(positions)
  var rises =
    List.filled_by(order.size, rule => Delay { rule, position: positions[rule], held_by: [] })
  for id, constraint in constraints {
    // Only its first leader can be needed, and only if no other is above its first follower.
    due_at = constraint.followers.map(rule => positions[rule]).min() else continue
    leader = constraint.leaders.min_by(rule => positions[rule]) else never
    is_alone = constraint.leaders.all(rule => rule == leader or positions[rule] >= due_at)
    if is_alone and due_at <= turns[leader] { rises[leader].held_by.push(id) }
  }

  rises.retain(rise => rise.position < turns[rise.rule])
  rises
}

// A rule's turn is the last position that went to it, or to a rule that used to precede it.
fn find_turns(positions: [Size]) -> List<Size> {
  var turns = List<Size>()
  for position in positions { turns.push(max(position, turns.last() else position)) }

  turns
}
