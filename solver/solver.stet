// Finds an order that meets every constraint, or a minimal set of them that no order meets.

import ./constraint { Constraint, is_order }
import ./placer { Placer, complete_order_is_right }

// A conflict lists positions in the constraints, in ascending order.
pub type Solution = order(List<Size>) | conflict(List<Size>)

pub fn solve(rule_count: Size, constraints: [Constraint]) -> Solution {
  claim if result is :order(order) {
    is_order(order, rule_count) and every constraint in constraints { constraint.is_met_by(order) }
  }

  placer = Placer.new(rule_count, constraints)
  if not placer.is_complete() { return :conflict(find_conflict(placer)) }
  proof complete_order_is_right(placer)
  :order(placer.order)
}

// Waives each constraint in turn. If that lets the placer finish, the constraint belongs to the
// conflict, and otherwise it stays waived.
fn find_conflict(take checkpoint: Placer) -> List<Size> {
  proved require checkpoint.is_valid()

  var conflict = List<Size>(), trial = copy checkpoint, checkpoint_at = 0
  for id in 0..checkpoint.constraints.size {
    invariant trial.is_valid() and checkpoint.is_valid()

    trial.waive(id)
    if not trial.is_complete() { continue }
    conflict.push(id)

    // Few waivers have to be undone, so replaying the others is cheaper than a copy before each.
    for spare in checkpoint_at..id {
      invariant checkpoint.is_valid()

      checkpoint.waive(spare)
    }

    checkpoint_at = id + 1
    trial = copy checkpoint
  }

  conflict
}
