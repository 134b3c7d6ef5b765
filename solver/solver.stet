// Finds an order that meets every constraint, or a minimal set of them that no order meets.

import ./constraint { Constraint }
import ./placer { Placer }

// A conflict lists positions in the constraints, in ascending order.
pub type Solution = order(List<Size>) | conflict(List<Size>)

pub fn solve(rule_count: Size, constraints: [Constraint]) -> Solution {
  var in_force = List.filled(constraints.size, true)
  var placer = Placer.new(rule_count, constraints, in_force)
  if placer.is_complete() { return :order(placer.order) }

  // Each constraint is waived in turn, and stays waived if the placer is still stuck without it.
  // So the placer only has to start again for those that belong to the conflict.
  var conflict = List<Size>()
  for id in 0..constraints.size {
    placer.waive(id)
    if placer.is_complete() {
      conflict.push(id)
      placer = Placer.new(rule_count, constraints, in_force)
    } else {
      in_force[id] = false
    }
  }

  :conflict(conflict)
}
