import ./game { Heads, Voter, Weight }

fn powers(weights: [Weight], weight_needed: Weight, heads_needed: Heads = 0) -> List<Power> {
  voters = weights.map(weight => Voter { weight, heads: 1 })
  measure(Game { voters, weight_needed, heads_needed })
}

test "with 49, 49 and 2 of the weight, each has a third of the power" {
  expect powers([49, 49, 2], 51).map(power => share.text(power.index))
    == ["33.3%", "33.3%", "33.3%"]
}

test "half of the weight can block, but can't pass anything" {
  found = powers([50, 49, 1], 51)
  expect found.map(power => power.index) == [6000, 2000, 2000]
  expect found.map(power => power.blocks_alone) == [true, false, false]
  expect not found.any(power => power.passes_alone or power.never_matters)
}

test "beside someone who can pass anything, nobody else matters" {
  found = powers([1, 51, 48], 51)
  expect found.map(power => power.passes_alone) == [false, true, false]
  expect found.map(power => power.never_matters) == [true, false, true]
}

test "when every head is needed, even someone with no weight can block" {
  expect powers([9, 1, 0], 6, heads_needed: 3).all(power => power.blocks_alone)
}
