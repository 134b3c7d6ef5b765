fn placed(rule_count: Size, constraints: [Constraint]) -> List<Size> {
  Placer.new(rule_count, constraints, List.filled(constraints.size, true)).order
}

test "with no constraints, the rules stay in order" {
  expect placed(0, []) == []
  expect placed(3, []) == [0, 1, 2]
}

test "a follower is placed as soon as any one of its leaders is" {
  expect placed(4, [Constraint { leaders: [3, 2], followers: [0] }]) == [1, 2, 0, 3]
}

test "a follower waits for each of its constraints" {
  constraints = [
    Constraint { leaders: [1, 2], followers: [0] },
    Constraint { leaders: [3], followers: [0] },
  ]

  expect placed(4, constraints) == [1, 2, 3, 0]
}

test "rules that wait for each other are only placed if a constraint isn't in force" {
  constraints = [
    Constraint { leaders: [0], followers: [2] },
    Constraint { leaders: [2], followers: [0] },
  ]

  stuck = Placer.new(3, constraints, [true, true])
  expect stuck.order == [1] and not stuck.is_complete()

  freed = Placer.new(3, constraints, [false, true])
  expect freed.order == [1, 2, 0] and freed.is_complete()
}
