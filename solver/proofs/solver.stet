// Why the search for a conflict finds a minimal one. None of this is compiled.

part of solver

spec fn is_working_on(placer: Placer, rule_count: Int, constraints: [Constraint]) -> Bool {
  placer.is_valid()
    and placer.rule_count == rule_count
    and identical(placer.constraints, constraints)
}

// It has waived just the constraints before `end` that aren't in `kept`.
spec fn has_waived_the_rest(placer: Placer, kept: [Size], end: Int) -> Bool {
  every id in 0..placer.constraints.size {
    placer.is_waived(id) == (id < end and every member in kept { member != id })
  }
}

proof fn stuck_means_conflict(placer: Placer, kept: [Size], end: Int) {
  require placer.is_valid(), placer.is_stuck()
  require has_waived_the_rest(placer, kept, end)
  claim not can_meet(kept, end, placer.rule_count, placer.constraints)

  prove every order: List<Size> {
    not (is_order(order, placer.rule_count) and meets(order, kept, end, placer.constraints))
  } by {
    stuck_means_no_order(placer, order)
  }
}

proof fn complete_means_no_conflict(placer: Placer, kept: [Size], end: Int) {
  require placer.is_valid(), placer.is_complete(), has_waived_the_rest(placer, kept, end)
  claim can_meet(kept, end, placer.rule_count, placer.constraints)

  complete_order_is_right(placer)
}

// The two are the same, except that some of the examples may have been left empty.
spec fn is_narrowed(narrowed: [Constraint], constraints: [Constraint], example_count: Int) -> Bool {
  narrowed.size == constraints.size and every id, constraint in narrowed {
    identical(constraint, constraints[id])
      or (id < example_count and constraint.followers.size == 0)
  }
}

proof fn narrowing_carries_over(
  ids: [Size],
  narrowed: [Constraint],
  rule_count: Int,
  constraints: [Constraint],
  example_count: Int,
) {
  require is_narrowed(narrowed, constraints, example_count)
  require is_minimal_conflict(ids, rule_count, narrowed, 0)
  claim is_minimal_conflict(ids, rule_count, constraints, example_count)

  // An empty constraint could have been spared, so none is a member.
  prove every at, id in ids { identical(narrowed[id], constraints[id]) } by {
    prove every order: List<Size> {
      if narrowed[id].followers.size == 0 and meets(order, ids.without(at), id + 1, narrowed) {
        meets(order, ids, narrowed.size, narrowed)
      }
    }
  }
}
