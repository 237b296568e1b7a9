const trio = Game {
  voters: [
    Voter { weight: 5, heads: 1 },
    Voter { weight: 3, heads: 2 },
    Voter { weight: 2, heads: 1 },
  ],
  weight_needed: 7,
  heads_needed: 3,
}

test "a proposal needs both the weight and the people" {
  expect trio.tally([true, false, true]) == Tally { weight: 7, heads: 2 }
  expect not trio.passes([true, false, true])
  expect not trio.passes([false, true, true])
  expect trio.passes([true, true, false])
}

test "a vote can hang on someone on either side" {
  expect [0, 1, 2].map(voter => trio.hangs_on([true, true, true], voter)) == [true, true, false]
  expect [0, 1, 2].map(voter => trio.hangs_on([true, false, false], voter)) == [false, true, false]
}
