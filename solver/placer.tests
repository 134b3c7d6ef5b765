fn placed(rule_count: Size, constraints: [Constraint]) -> List<Size> {
  Placer.new(rule_count, constraints).order
}

test "with no constraints, the rules stay in order" {
  expect placed(0, []) == []
  expect placed(3, []) == [0, 1, 2]
}

test "a follower is placed as soon as any one of its leaders is" {
  expect placed(4, [Constraint { leaders: [3, 2], followers: [0] }]) == [1, 2, 0, 3]
}

test "a follower waits for each of its constraints" {
  constraints = [
    Constraint { leaders: [1, 2], followers: [0] },
    Constraint { leaders: [3], followers: [0] },
  ]

  expect placed(4, constraints) == [1, 2, 3, 0]
}

test "rules that wait for each other are only placed once a constraint is waived" {
  constraints = [
    Constraint { leaders: [0], followers: [2] },
    Constraint { leaders: [2], followers: [0] },
  ]

  var placer = Placer.new(3, constraints)
  expect placer.order == [1] and not placer.is_complete()

  placer.waive(0)
  expect placer.order == [1, 2, 0] and placer.is_complete()
}
