import /tests/support/constraints { before }

test "a constraint is redundant if one of its leaders has to lead the same followers anyway" {
  constraints = [
    Constraint { leaders: [0, 1], followers: [3] },
    before(1, 3),
    before(1, 3),
    Constraint { leaders: [0, 2], followers: [3] },
    Constraint { leaders: [0, 1], followers: [2, 3] },
  ]

  expect find_redundant(constraints) == [true, false, false, false, false]
}
