// Finds an order that meets every constraint, or a minimal set of them that no order meets.

import ./constraint { Constraint }
import ./placer { Placer }

// A conflict lists positions in the constraints, in ascending order.
pub type Solution = order(List<Size>) | conflict(List<Size>)

pub fn solve(rule_count: Size, constraints: [Constraint]) -> Solution {
  placer = Placer.new(rule_count, constraints)
  if placer.is_complete() { :order(placer.order) } else { :conflict(find_conflict(placer)) }
}

// Waives each constraint in turn. If that lets the placer finish, the constraint belongs to the
// conflict, and otherwise it stays waived.
fn find_conflict(take checkpoint: Placer) -> List<Size> {
  var conflict = List<Size>(), trial = copy checkpoint, checkpoint_at = 0
  for id in 0..checkpoint.constraints.size {
    trial.waive(id)
    if not trial.is_complete() { continue }
    conflict.push(id)

    // Few waivers have to be undone, so replaying the others is cheaper than a copy before each.
    for spare in checkpoint_at..id { checkpoint.waive(spare) }
    checkpoint_at = id + 1
    trial = copy checkpoint
  }

  conflict
}
