fn decided(majority: Majority, in_favour: Count, against: Count, abstaining: Count) -> Outcome {
  votes = Votes { in_favour, against, abstaining }
  outcome(votes.total(), 3, majority, votes)
}

test "a quorum is met exactly, and those who abstain count towards it" {
  expect decided(:simple, 2, 0, 0) is :no_quorum
  expect decided(:simple, 1, 0, 2) is :carried
}

test "a tie is lost, even when everyone abstains" {
  majority = each(Majority.simple, Majority.two_thirds)
  expect decided(majority, 2, 2, 0) is :lost
  expect decided(majority, 0, 0, 4) is :lost
}

test "exactly two thirds is enough" {
  expect decided(:two_thirds, 4, 2, 1) is :carried
  expect decided(:two_thirds, 5, 3, 0) is :lost
}
