test "moving one part of a blend keeps the proportion of the other two" {
  blend = Blend { equal: 20, work: 60, money: 20 }
  expect blend.with_part(:equal, 60) == Blend { equal: 60, work: 30, money: 10 }
  expect blend.with_part(:work, 0) == Blend { equal: 50, work: 0, money: 50 }
  expect blend.with_part(:money, 60) == Blend { equal: 10, work: 30, money: 60 }
  expect blend.with_part(:money, 100).with_part(:money, 40)
    == Blend { equal: 30, work: 30, money: 40 }
}

test "exactly half isn't a majority, and exactly two thirds is two thirds" {
  expect Majority.more_than_half.weight_needed(12) == 7
  expect Majority.two_thirds.weight_needed(12) == 8
  expect Majority.at_least(67).weight_needed(12) == 9
}

test "the majorities are all listed, in order" (majority: Majority) {
  expect majorities[majority.position()] == majority
  expect majorities.is_sorted_by(listed => listed.weight_needed(3000))
}
