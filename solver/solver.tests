import /tests/support/constraints { before }

test "constraints that agree give an order" {
  expect solve(3, [before(2, 1), before(1, 0)]) == :order([2, 1, 0])
}

test "a conflict leaves out a constraint that only waits on it" {
  expect solve(4, [before(0, 1), before(2, 3), before(1, 2), before(2, 0)]) == :conflict([0, 2, 3])
}

test "a conflict has only one of two constraints that say the same" {
  expect solve(2, [before(0, 1), before(0, 1), before(1, 0)]) == :conflict([1, 2])
}

test "a conflict rules out each of a constraint's leaders" {
  either = Constraint { leaders: [1, 2], followers: [0] }
  expect solve(3, [either, before(0, 1)]) == :order([2, 0, 1])
  expect solve(3, [either, before(0, 1), before(0, 2)]) == :conflict([0, 1, 2])
}

test "a rule can't come after itself" {
  expect solve(2, [before(0, 1), before(1, 1)]) == :conflict([1])
}
