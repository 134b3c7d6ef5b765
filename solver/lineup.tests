import /tests/support/constraints { before }

test "a rule that nothing needs is settled, and the others keep their places" {
  constraints = [before(2, 0), Constraint { leaders: [], followers: [] }]
  var lineup = Lineup.new([2, 1, 0, 3], constraints)
  expect lineup.try_to_settle(1) == []
  expect lineup.order == [2, 0, 3] and lineup.is_settled == [false, true, false, false]
}

test "the only leader left is needed until its followers are settled" {
  constraints = [Constraint { leaders: [0, 1], followers: [2, 3] }]
  var lineup = Lineup.new([0, 1, 2, 3], constraints)
  expect lineup.try_to_settle(1) == [] and lineup.try_to_settle(0) == [2, 3]
  expect lineup.try_to_settle(2) == [] and lineup.try_to_settle(0) == [3]
  expect lineup.try_to_settle(3) == [] and lineup.try_to_settle(0) == []
}

test "a rule that's needed stays above only those that can't do without it" {
  constraints = [
    Constraint { leaders: [1, 2], followers: [5] },
    before(5, 2),
    Constraint { leaders: [1, 4], followers: [3] },
    Constraint { leaders: [0, 1], followers: [4] },
  ]

  var lineup = Lineup.new([0, 1, 5, 2, 3, 4], constraints)
  expect lineup.try_to_settle(1) == [5]
  expect lineup.order == [0, 4, 3, 1, 5, 2]
}

test "a follower waits for another leader, unless that one waits for it" {
  constraints = [Constraint { leaders: [0, 2, 3], followers: [1] }, before(1, 3)]
  var lineup = Lineup.new([0, 1, 3, 2], constraints)
  expect lineup.try_to_settle(0) == [] and lineup.order == [2, 1, 3]
  expect lineup.try_to_settle(2) == [1] and lineup.order == [2, 1, 3]
}

test "a rule that's freed of one hold may still have another" {
  constraints = [
    Constraint { leaders: [0, 2], followers: [1] },
    Constraint { leaders: [0, 3], followers: [1] },
    Constraint { leaders: [0, 1], followers: [3] },
  ]

  var lineup = Lineup.new([0, 1, 2, 3], constraints)
  expect lineup.try_to_settle(0) == [1, 3]
}
