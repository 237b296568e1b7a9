import ./game { Heads, Weight }

fn people(weights: [Weight], weight_needed: Weight, heads_needed: Heads = 0) -> Game {
  Game { voters: weights.map(weight => Voter { weight, heads: 1 }), weight_needed, heads_needed }
}

test "Luxembourg had a vote in the Common Market of 1958, and no power" {
  council = people([4, 4, 4, 2, 2, 1], 12)
  expect count_decisive(council) == [10, 10, 10, 6, 6, 0]
  expect count_winning(council) == 14
}

test "half of Nassau County's board had no power in 1964" {
  expect count_decisive(people([31, 31, 28, 21, 2, 2], 58)) == [16, 16, 16, 0, 0, 0]
}

test "a head count gives the lightest a say" {
  expect count_decisive(people([8, 1, 1], 6)) == [4, 0, 0]
  expect count_decisive(people([8, 1, 1], 6, heads_needed: 2)) == [3, 1, 1]
}

test "each of fourteen equals is decisive when just seven of the others are in favor" {
  each_weight = game.max_weight / 14
  expect count_decisive(people(List.filled(14, each_weight), 8 * each_weight))
    == List.filled(14, 1716)
}

// Tries each coalition in turn, as the bits of a number.
fn count_one_by_one(game: Game, voter: Size) -> Int {
  var count = 0
  for bits in 0..(1 << game.voters.size) {
    votes = List.filled_by(game.voters.size, at => ((bits >> at) & 1) == 1)
    if votes[voter] and game.hangs_on(votes, voter) { count += 1 }
  }

  count
}

type Small = Int where 0 <= it <= 9

test "the count matches trying every coalition" (
  sizes: List<(Small, Bool)>,
  weight: Small,
  heads: Small,
) {
  voters = sizes.first_items(8)
    .map(((own, is_pair)) => Voter { weight: own, heads: if is_pair { 2 } else { 1 } })
  drawn = Game { voters, weight_needed: 3 * weight, heads_needed: heads }
  expect count_decisive(drawn)
    == List.filled_by(voters.size, voter => count_one_by_one(drawn, voter))
}
