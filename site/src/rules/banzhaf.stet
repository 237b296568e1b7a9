// The Banzhaf count: in how many of all the possible coalitions each voter is decisive.
import ./game {
  Game, Heads, Voter, heads_in_favor, is_decisive, max_voters, max_weight, weight_in_favor, wins,
}

part proofs/banzhaf

// Every way that this many voters can vote. `each_coalition_once` proves that it's just that.
pub spec fn coalitions(size: Int) -> List<List<Bool>> {
  decreases size
  claim every votes in result { votes.size == max(size, 0) }

  if size <= 0 { return [[]] }
  fewer = coalitions(size - 1)
  fewer.map(votes => votes + [false]) + fewer.map(votes => votes + [true])
}

pub spec fn times_decisive(game: Game, voter: Int) -> Int {
  coalitions(game.voters.size).count(votes => is_decisive(game, votes, voter))
}

pub fn count_winning(game: Game) -> Int {
  claim never panics except ["deep recursion"]
  claim 0 <= result <= 1 << max_voters
  claim result == coalitions(game.voters.size).count(votes => wins(game, votes))
  claim result == ways(game.voters, game.voters.size, game.weight_needed, game.heads_needed)

  proof ways_counts_wins(game)
  count_all(game).winning
}

// A voter is decisive in all the winning coalitions but those that would still win if that voter's
// vote were thrown away.
pub fn count_decisive(game: Game) -> List<Int> {
  claim never panics except ["deep recursion"]
  claim result.size == game.voters.size
  claim every count in result { 0 <= count <= 1 << max_voters }
  claim every voter, count in result { count == times_decisive(game, voter) }

  counts = count_all(game).lost
  prove every voter, count in counts { count == times_decisive(game, voter) } by {
    decisive_is_what_is_lost(game, voter)
  }

  counts
}

// How many coalitions win, and how many of those would be lost without each voter's vote.
data Count { winning: Int, lost: List<Int> }

fn count_all(game: Game) -> Count {
  var lost = List.filled(game.voters.size, 0)
  winning = count_ways(
    game.voters,
    game.voters.size,
    game.weight_needed,
    game.heads_needed,
    game.voters.sum(voter => Int(voter.weight)),
    game.voters.sum(voter => Int(voter.heads)),
    edit lost,
  )

  Count { winning, lost }
}

// Counts the ways in which the first `size` voters, who have `weight_left` and `heads_left` among
// them, can supply what's still needed. Once a result is certain, the coalitions that only differ
// in the remaining votes are counted all together. On the way, it adds to `lost` how many of the
// ways depend on each voter, so that one pass does for them all.
fn count_ways(
  voters: [Voter],
  size: Heads,
  weight_needed: Int,
  heads_needed: Int,
  weight_left: Int,
  heads_left: Int,
  edit lost: [Int],
) -> Int {
  proved require size <= voters.size <= max_voters, lost.size == voters.size
  proved require weight_left == voters[..size].sum(voter => Int(voter.weight))
  proved require heads_left == voters[..size].sum(voter => Int(voter.heads))
  proved require weight_left - weight_needed <= max_voters * max_weight
  proved require heads_left - heads_needed <= max_voters * max_voters
  proved require every count in lost { 0 <= count <= (1 << max_voters) - (1 << size) }
  claim never panics except ["deep recursion"]
  claim result == ways(voters, size, weight_needed, heads_needed)
  claim 0 <= result <= 1 << size
  claim every voter, count in lost {
    without = ways(silenced(voters, voter), size, weight_needed, heads_needed)
    0 <= without <= result and count == (old lost)[voter] + result - without
  }

  decreases size

  proof certain_results(voters, size, weight_needed, heads_needed)
  proof what_silence_costs(voters, size, weight_needed, heads_needed)
  if weight_needed > weight_left or heads_needed > heads_left { return 0 }
  if weight_needed <= 0 and heads_needed <= 0 { return 1 << size }

  last = voters[size - 1]
  (weight_rest, heads_rest) = (weight_left - last.weight, heads_left - last.heads)
  if_against =
    count_ways(voters, size - 1, weight_needed, heads_needed, weight_rest, heads_rest, edit lost)
  if_in_favor = count_ways(
    voters,
    size - 1,
    weight_needed - last.weight,
    heads_needed - last.heads,
    weight_rest,
    heads_rest,
    edit lost,
  )

  lost[size - 1] += if_in_favor - if_against
  if_against + if_in_favor
}

// What `count_ways` works out, with no shortcuts.
pub spec fn ways(voters: [Voter], size: Int, weight: Int, heads: Int) -> Int {
  decreases size

  if size <= 0 or size > voters.size { return Int(weight <= 0 and heads <= 0) }
  last = voters[size - 1]
  ways(voters, size - 1, weight, heads)
    + ways(voters, size - 1, weight - last.weight, heads - last.heads)
}

// No coalition is left out, and none is counted twice.
pub proof fn each_coalition_once(votes: [Bool]) {
  claim coalitions(votes.size).count(other => other == votes) == 1

  if votes.size > 0 { each_coalition_once(votes[..votes.size - 1]) }
}

// A voter who has at least another's weight and heads is decisive at least as often. Heads only
// come into it if there's a head count.
pub proof fn more_is_never_less(game: Game, more: Size, less: Size) {
  require more < game.voters.size, less < game.voters.size
  require game.voters[more].weight >= game.voters[less].weight
  require game.voters[more].heads >= game.voters[less].heads or game.heads_needed == 0
  claim times_decisive(game, more) >= times_decisive(game, less)

  if more != less {
    (size, weight, heads) = (game.voters.size, Int(game.weight_needed), Int(game.heads_needed))
    (larger, smaller) = (game.voters[more], game.voters[less])

    // Each count is the same total, less what passes with that voter silenced. Splitting those on
    // the other voter leaves a single term that differs, and it differs in the heavier one's favor.
    decisive_is_what_is_lost(game, more)
    decisive_is_what_is_lost(game, less)
    split_on_voter(silenced(game.voters, more), size, less, weight, heads)
    split_on_voter(silenced(game.voters, less), size, more, weight, heads)
    others = silenced(silenced(game.voters, more), less)
    needing_less_is_easier(
      others,
      size,
      weight - larger.weight,
      heads - larger.heads,
      weight - smaller.weight,
      heads - smaller.heads,
    )
  }
}

pub spec fn is_reversal(backward: Game, game: Game) -> Bool {
  backward.voters == game.voters.reversed()
    and backward.weight_needed == game.weight_needed
    and backward.heads_needed == game.heads_needed
}

// Listing the voters backward changes nobody's count.
pub proof fn order_is_ignored(backward: Game, game: Game, voter: Size) {
  require is_reversal(backward, game), voter < game.voters.size

  spec mirrored = game.voters.size - 1 - voter
  claim times_decisive(game, voter) == times_decisive(backward, mirrored)

  // Each count is a difference of two totals, and neither total depends on the order.
  decisive_is_what_is_lost(game, voter)
  decisive_is_what_is_lost(backward, mirrored)
  ways_backward(game.voters, game.weight_needed, game.heads_needed)
  ways_backward(silenced(game.voters, voter), game.weight_needed, game.heads_needed)
  prove silenced(backward.voters, mirrored) == silenced(game.voters, voter).reversed()
}

// A proposal fails with nobody in favor, and passes with everyone.
pub spec fn is_open(game: Game) -> Bool {
  0 < game.weight_needed <= game.voters.sum(voter => Int(voter.weight))
    and game.heads_needed <= game.voters.sum(voter => Int(voter.heads))
}

pub proof fn someone_is_decisive(game: Game) {
  require is_open(game)
  claim any voter in 0..game.voters.size { times_decisive(game, voter) > 0 }

  voter = tipping_voter(game.voters, game.voters.size, game.weight_needed, game.heads_needed)
  tipping_voter_is_missed(game.voters, game.voters.size, game.weight_needed, game.heads_needed)
  decisive_is_what_is_lost(game, voter)
}
