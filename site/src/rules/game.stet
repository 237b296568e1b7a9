// A weighted vote, and what it means for one voter to decide it.

pub const max_voters = 14

// A browser's own numbers are exact up to here, so counting with such weights is fast.
pub const max_weight = 9_000_000_000_000_000

pub type Weight = Int where 0 <= it <= max_weight
pub type Heads = Int where 0 <= it <= max_voters

// One person, or several who always vote alike.
pub data Voter { weight: Weight, heads: Heads }

// A proposal passes if the voters in favor bring enough weight, and enough people too.
pub data Game { voters: List<Voter>, weight_needed: Weight, heads_needed: Heads }
  where voters.size <= max_voters

// A coalition is a list of votes, one for each voter, where true is a vote in favor.
pub spec fn weight_in_favor(voters: [Voter], votes: [Bool]) -> Int {
  if votes.is_empty() or votes.size > voters.size { return 0 }
  last = votes.size - 1
  weight_in_favor(voters, votes[..last]) + if votes[last] { voters[last].weight } else { 0 }
}

pub spec fn heads_in_favor(voters: [Voter], votes: [Bool]) -> Int {
  if votes.is_empty() or votes.size > voters.size { return 0 }
  last = votes.size - 1
  heads_in_favor(voters, votes[..last]) + if votes[last] { voters[last].heads } else { 0 }
}

pub spec fn wins(game: Game, votes: [Bool]) -> Bool {
  weight_in_favor(game.voters, votes) >= game.weight_needed
    and heads_in_favor(game.voters, votes) >= game.heads_needed
}

// A voter is decisive in a coalition that wins, and that would lose if they alone left it.
pub spec fn is_decisive(game: Game, votes: [Bool], voter: Int) -> Bool {
  0 <= voter < votes.size and wins(game, votes) and not wins(game, votes.with_item_at(voter, false))
}

// What a coalition brings to a vote.
pub data Tally { weight: Int, heads: Int }

pub fn Game.tally(self, votes: [Bool]) -> Tally {
  require votes.size == @voters.size
  claim result.weight == weight_in_favor(@voters, votes)
  claim result.heads == heads_in_favor(@voters, votes)

  var weight = 0, heads = 0
  for at, voter in @voters {
    if votes[at] {
      weight += voter.weight
      heads += voter.heads
    }
  }

  Tally { weight, heads }
}

pub fn Game.passes(self, votes: [Bool]) -> Bool {
  require votes.size == @voters.size
  claim result == wins(self, votes)

  tally = @tally(votes)
  tally.weight >= @weight_needed and tally.heads >= @heads_needed
}

// Whether the result would be different if this voter alone changed sides.
pub fn Game.hangs_on(self, votes: [Bool], voter: Size) -> Bool {
  require voter < votes.size == @voters.size
  claim result == (wins(self, votes) != wins(self, votes.with_item_at(voter, not votes[voter])))

  var changed = votes.list()
  changed[voter] = not votes[voter]
  @passes(votes) != @passes(changed)
}
