// Finds an order that meets every constraint, or a minimal set of them that no order meets.
// README.md, in this folder, says how the solver's files fit together.

part proofs/solver

import ./constraint { Constraint, is_order, passes_only_held_rules }
import ./pairs { find_pair }
import ./placer { Placer, complete_order_is_right, stuck_means_no_order }
import ./shortcut { find_shortcut }

// The order is the lowered one. A conflict lists positions in the constraints, in ascending order.
pub type Solution = order(List<Size>) | conflict(List<Size>)

// The first `example_count` constraints are the examples, which a conflict should have few of. The
// rest are precedences.
pub fn solve(rule_count: Size, constraints: [Constraint], example_count: Size = 0) -> Solution {
  proved require every constraint in constraints { constraint.fits(rule_count) }
  proved require example_count <= constraints.size
  claim if result is :order(order) {
    order.size == rule_count and order.all(rule => rule < rule_count)
  }

  claim result.is_right(rule_count, constraints, example_count)

  placer = Placer.new(rule_count, constraints)
  if not placer.is_complete() {
    return :conflict(shorten(find_conflict(placer), rule_count, constraints, example_count))
  }

  proof complete_order_is_right(placer)
  :order(placer.order)
}

// Waives each constraint in turn. If that lets the placer finish, the constraint belongs to the
// conflict, and otherwise it stays waived.
fn find_conflict(take checkpoint: Placer) -> List<Size> {
  spec rule_count = (old checkpoint).rule_count
  spec constraints = (old checkpoint).constraints

  proved require checkpoint.is_valid() and checkpoint.is_stuck()
  proved require has_waived_the_rest(checkpoint, [], 0)
  claim is_minimal_conflict(result, rule_count, constraints, 0)

  // With nothing waived, the placer is stuck.
  proof stuck_means_conflict(checkpoint, [], 0)
  var conflict = List<Size>(), trial = copy checkpoint, checkpoint_at = 0
  for id in 0..checkpoint.constraints.size {
    invariant checkpoint_at <= id and every member in conflict { member < checkpoint_at }
    invariant is_working_on(trial, rule_count, constraints)
      and has_waived_the_rest(trial, conflict, id)
    invariant is_working_on(checkpoint, rule_count, constraints)
      and has_waived_the_rest(checkpoint, conflict, checkpoint_at)

    // What's kept so far still conflicts with the constraints that are left, and none of it is
    // spare.
    invariant not can_meet(conflict, id, rule_count, constraints)
    invariant needs_each(conflict, rule_count, constraints, 0)

    trial.waive(id)
    if not trial.is_complete() {
      proof stuck_means_conflict(trial, conflict, id + 1)
      continue
    }

    proof complete_means_no_conflict(trial, conflict, id + 1)
    conflict.push(id)

    // Few waivers have to be undone, so replaying the others is cheaper than a copy before each.
    for spare in checkpoint_at..id {
      invariant is_working_on(checkpoint, rule_count, constraints)
        and has_waived_the_rest(checkpoint, conflict, spare)

      checkpoint.waive(spare)
    }

    checkpoint_at = id + 1
    trial = copy checkpoint
  }

  conflict
}

// Looks for a conflict with fewer examples, and otherwise returns the one that it was given.
fn shorten(
  take conflict: List<Size>,
  rule_count: Size,
  constraints: [Constraint],
  example_count: Size,
) -> List<Size> {
  proved require every constraint in constraints { constraint.fits(rule_count) }
  proved require example_count <= constraints.size
  proved require is_minimal_conflict(conflict, rule_count, constraints, 0)
  claim is_minimal_conflict(result, rule_count, constraints, example_count)

  suspects = conflict.filter(id => id < example_count)
  if suspects.size <= 2 { return conflict }
  shortcut = find_pair(rule_count, constraints[..example_count], constraints[example_count..])
    else find_shortcut(suspects, rule_count, constraints)
    else return conflict

  // The other examples are left empty, so that every constraint keeps its position.
  narrowed = List.filled_by(constraints.size, id => {
    is_kept = id >= example_count or shortcut.has(id)
    if is_kept { constraints[id] } else { Constraint { leaders: [], followers: [] } }
  })

  placer = Placer.new(rule_count, narrowed)
  if placer.is_complete() { return conflict }
  shorter = find_conflict(placer)
  proof narrowing_carries_over(shorter, narrowed, rule_count, constraints, example_count)
  shorter
}

// The claims above are written in terms of these definitions, which are never compiled.

pub spec fn Solution.is_right(
  self,
  rule_count: Int,
  constraints: [Constraint],
  example_count: Int,
) -> Bool {
  match self {
    :order(order) => is_order(order, rule_count)
      and (every constraint in constraints { constraint.is_met_by(order) })
      and passes_only_held_rules(order, constraints)
    :conflict(ids) => is_minimal_conflict(ids, rule_count, constraints, example_count)
  }
}

pub spec fn is_minimal_conflict(
  ids: [Size],
  rule_count: Int,
  constraints: [Constraint],
  example_count: Int,
) -> Bool {
  (every id in ids { id < constraints.size })
    and not can_meet(ids, constraints.size, rule_count, constraints)
    and needs_each(ids, rule_count, constraints, example_count)
}

// Without any one member, some order meets the others, and every later constraint that isn't an
// example.
pub spec fn needs_each(
  ids: [Size],
  rule_count: Int,
  constraints: [Constraint],
  example_count: Int,
) -> Bool {
  every at, id in ids {
    (every earlier in 0..at { ids[earlier] < id })
      and can_meet(ids.without(at), max(id + 1, example_count), rule_count, constraints)
  }
}

pub spec fn can_meet(ids: [Size], from: Int, rule_count: Int, constraints: [Constraint]) -> Bool {
  any order: List<Size> {
    is_order(order, rule_count) and meets(order, ids, from, constraints)
  }
}

// The order meets the listed constraints, and all of those at `from` or later.
pub spec fn meets(order: [Size], ids: [Size], from: Int, constraints: [Constraint]) -> Bool {
  every id, constraint in constraints {
    if id >= from or (any member in ids { member == id }) { constraint.is_met_by(order) }
  }
}
