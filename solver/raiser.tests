import /tests/support/constraints { before }

test "with no constraints, the rules stay in order" {
  expect raise(0, []) == []
  expect raise(3, []) == [0, 1, 2]
}

test "a leader goes just above its follower, and takes its own leader along" {
  expect raise(4, [before(3, 1)]) == [0, 3, 1, 2]
  expect raise(4, [before(3, 0), before(2, 3)]) == [2, 3, 0, 1]
}

test "only the earliest of several leaders goes up" {
  expect raise(4, [Constraint { leaders: [2, 3], followers: [0] }]) == [2, 0, 1, 3]
}

test "a leader is needed if the other leader has to wait for the follower" {
  either = Constraint { leaders: [1, 2], followers: [0] }
  expect raise(3, [either, before(0, 1)]) == [2, 0, 1]
}

test "a leader is needed if the other leader has to wait for it" {
  constraints = [
    Constraint { leaders: [2, 3], followers: [0] },
    Constraint { leaders: [0, 3], followers: [2] },
  ]

  expect raise(4, constraints) == [3, 0, 1, 2]
}

test "a rule that's been freed of one dependent may have gained another" {
  either = Constraint { leaders: [2, 3], followers: [0] }
  expect raise(4, [before(3, 1), either]) == [3, 0, 1, 2]
}
