import ../rules/banzhaf
import ../rules/game { Voter }

type Small = Int where 0 <= it <= 9

test "the map has each coalition once, shaded as the proved rules have it" (
  drawn: List<(Small, Bool)>,
  weight: Small,
  heads: Small,
) {
  voters = drawn.first_items(6)
    .map(((own, is_pair)) => Voter { weight: own, heads: if is_pair { 2 } else { 1 } })
  vote = Game { voters, weight_needed: 2 * weight, heads_needed: heads }
  grid = Grid(vote)
  expect grid.width() * grid.height() == 1 << voters.size
  for voter, count in banzhaf.count_decisive(vote) {
    var marked = 0
    for at in 0..grid.width() * grid.height() {
      square = Square { column: at % grid.width(), row: at / grid.width() }
      votes = grid.votes_at(square)
      expect grid.square_of(votes) == square
      expect (grid.shade(square, voter) != :lost) == vote.passes(votes)
      if grid.shade(square, voter) == :decisive {
        expect votes[voter] and vote.hangs_on(votes, voter)
        marked += 1
      }
    }

    expect marked == count
  }
}
