// The lemmas that tie the quick count to the list of all coalitions.
part of banzhaf

spec fn silenced(voters: [Voter], voter: Int) -> List<Voter> {
  require 0 <= voter < voters.size

  voters.with_item_at(voter, Voter { weight: 0, heads: 0 })
}

spec fn supplies(voters: [Voter], votes: [Bool], weight: Int, heads: Int) -> Bool {
  weight_in_favor(voters, votes) >= weight and heads_in_favor(voters, votes) >= heads
}

proof fn certain_results(voters: [Voter], size: Int, weight: Int, heads: Int) {
  require 0 <= size <= voters.size
  claim if weight <= 0 and heads <= 0 { ways(voters, size, weight, heads) == 1 << size }
  claim if weight > voters[..size].sum(voter => Int(voter.weight))
      or heads > voters[..size].sum(voter => Int(voter.heads)) {
    ways(voters, size, weight, heads) == 0
  }

  if size > 0 {
    last = voters[size - 1]
    certain_results(voters, size - 1, weight, heads)
    certain_results(voters, size - 1, weight - last.weight, heads - last.heads)
  }
}

proof fn ways_counts_coalitions(voters: [Voter], size: Int, weight: Int, heads: Int) {
  require 0 <= size <= voters.size
  claim ways(voters, size, weight, heads)
    == coalitions(size).count(votes => supplies(voters, votes, weight, heads))

  if size > 0 {
    last = voters[size - 1]
    ways_counts_coalitions(voters, size - 1, weight, heads)
    ways_counts_coalitions(voters, size - 1, weight - last.weight, heads - last.heads)
    fewer = coalitions(size - 1)
    prove every votes in fewer {
      supplies(voters, votes + [false], weight, heads) == supplies(voters, votes, weight, heads)
    }

    prove every votes in fewer {
      supplies(voters, votes + [true], weight, heads)
        == supplies(voters, votes, weight - last.weight, heads - last.heads)
    }

    prove fewer.map(votes => votes + [false]).count(votes => supplies(voters, votes, weight, heads))
      == ways(voters, size - 1, weight, heads)
  }
}

proof fn ways_counts_wins(game: Game) {
  claim ways(game.voters, game.voters.size, game.weight_needed, game.heads_needed)
    == coalitions(game.voters.size).count(votes => wins(game, votes))

  ways_counts_coalitions(game.voters, game.voters.size, game.weight_needed, game.heads_needed)
}

// Voting against comes to the same as having no vote, and neither helps a proposal.
proof fn against_is_silent(voters: [Voter], votes: [Bool], voter: Int) {
  require 0 <= voter < voters.size, votes.size <= voters.size

  spec against = if voter < votes.size { votes.with_item_at(voter, false) } else { votes }
  claim weight_in_favor(voters, against)
    == weight_in_favor(silenced(voters, voter), votes)
    <= weight_in_favor(voters, votes)
  claim heads_in_favor(voters, against)
    == heads_in_favor(silenced(voters, voter), votes)
    <= heads_in_favor(voters, votes)

  if votes.size > 0 { against_is_silent(voters, votes[..votes.size - 1], voter) }
}

proof fn decisive_is_what_is_lost(game: Game, voter: Int) {
  require 0 <= voter < game.voters.size

  spec size = game.voters.size
  claim times_decisive(game, voter)
    == ways(game.voters, size, game.weight_needed, game.heads_needed)
      - ways(silenced(game.voters, voter), size, game.weight_needed, game.heads_needed)

  ways_counts_coalitions(game.voters, size, game.weight_needed, game.heads_needed)
  ways_counts_coalitions(silenced(game.voters, voter), size, game.weight_needed, game.heads_needed)
  prove every votes in coalitions(size) {
    Int(is_decisive(game, votes, voter))
      == Int(supplies(game.voters, votes, game.weight_needed, game.heads_needed))
        - Int(supplies(silenced(game.voters, voter), votes, game.weight_needed, game.heads_needed))
  } by {
    against_is_silent(game.voters, votes, voter)
  }
}

// Any voter, and not just the last, is against in half of the coalitions and in favor in the rest.
proof fn split_on_voter(voters: [Voter], size: Int, voter: Int, weight: Int, heads: Int) {
  require 0 <= voter < voters.size, 0 <= size <= voters.size

  spec others = silenced(voters, voter)
  claim if voter >= size {
    ways(voters, size, weight, heads) == ways(others, size, weight, heads)
  }

  claim if voter < size {
    2 * ways(voters, size, weight, heads)
      == ways(others, size, weight, heads)
        + ways(others, size, weight - voters[voter].weight, heads - voters[voter].heads)
  }

  if size > 0 {
    last = voters[size - 1]
    split_on_voter(voters, size - 1, voter, weight, heads)
    split_on_voter(voters, size - 1, voter, weight - last.weight, heads - last.heads)
  }
}

// Throwing a vote away never helps, and costs nothing if it isn't counted or nothing is needed.
proof fn what_silence_costs(voters: [Voter], size: Int, weight: Int, heads: Int) {
  require 0 <= size <= voters.size

  spec all = ways(voters, size, weight, heads)
  claim every voter in 0..voters.size {
    without = ways(silenced(voters, voter), size, weight, heads)
    0 <= without <= all and if voter >= size or (weight <= 0 and heads <= 0) { without == all }
  } by {
    (own, others) = (voters[voter], silenced(voters, voter))
    certain_results(voters, size, weight, heads)
    certain_results(others, size, weight, heads)
    ways_counts_coalitions(others, size, weight, heads)
    needing_less_is_easier(others, size, weight - own.weight, heads - own.heads, weight, heads)
  }
}

proof fn needing_less_is_easier(
  voters: [Voter],
  size: Int,
  weight: Int,
  heads: Int,
  more_weight: Int,
  more_heads: Int,
) {
  require 0 <= size <= voters.size, weight <= more_weight, heads <= max(more_heads, 0)
  claim ways(voters, size, weight, heads) >= ways(voters, size, more_weight, more_heads)

  if size > 0 {
    last = voters[size - 1]
    needing_less_is_easier(voters, size - 1, weight, heads, more_weight, more_heads)
    needing_less_is_easier(
      voters,
      size - 1,
      weight - last.weight,
      heads - last.heads,
      more_weight - last.weight,
      more_heads - last.heads,
    )
  }
}

proof fn ways_backward(voters: [Voter], weight: Int, heads: Int) {
  claim ways(voters.reversed(), voters.size, weight, heads)
    == ways(voters, voters.size, weight, heads)

  ends_agree(voters, voters.reversed(), voters.size, weight, heads)
}

// The first `size` voters are the last `size` of the reversed list.
proof fn ends_agree(voters: [Voter], backward: [Voter], size: Int, weight: Int, heads: Int) {
  require 0 <= size <= voters.size, backward.size == size
  require every at in 0..size { backward[at] == voters[size - 1 - at] }
  claim ways(backward, size, weight, heads) == ways(voters, size, weight, heads)

  if size > 0 {
    last = voters[size - 1]
    split_on_first(backward, size, weight, heads)
    ends_agree(voters, backward[1..], size - 1, weight, heads)
    ends_agree(voters, backward[1..], size - 1, weight - last.weight, heads - last.heads)
  }
}

proof fn split_on_first(voters: [Voter], size: Int, weight: Int, heads: Int) {
  require 1 <= size <= voters.size
  claim ways(voters, size, weight, heads)
    == ways(voters[1..], size - 1, weight, heads)
      + ways(voters[1..], size - 1, weight - voters[0].weight, heads - voters[0].heads)

  if size > 1 {
    last = voters[size - 1]
    split_on_first(voters, size - 1, weight, heads)
    split_on_first(voters, size - 1, weight - last.weight, heads - last.heads)
  }
}

// As the voters come round one by one, from the last to the first, this one settles the result.
spec fn tipping_voter(voters: [Voter], size: Int, weight: Int, heads: Int) -> Int {
  decreases size

  if size <= 0 or size > voters.size { return 0 }
  last = voters[size - 1]
  if weight <= last.weight and heads <= last.heads { return size - 1 }
  tipping_voter(voters, size - 1, weight - last.weight, heads - last.heads)
}

proof fn tipping_voter_is_missed(voters: [Voter], size: Int, weight: Int, heads: Int) {
  require 0 <= size <= voters.size, weight > 0 or heads > 0
  require weight <= voters[..size].sum(voter => Int(voter.weight))
  require heads <= voters[..size].sum(voter => Int(voter.heads))

  spec found = tipping_voter(voters, size, weight, heads)
  claim 0 <= found < size
    and ways(silenced(voters, found), size, weight, heads) < ways(voters, size, weight, heads)

  last = voters[size - 1]
  what_silence_costs(voters, size - 1, weight, heads)
  if weight <= last.weight and heads <= last.heads {
    needing_anything_is_harder(
      voters,
      size - 1,
      weight,
      heads,
      weight - last.weight,
      heads - last.heads,
    )
  } else {
    tipping_voter_is_missed(voters, size - 1, weight - last.weight, heads - last.heads)
  }
}

proof fn needing_anything_is_harder(
  voters: [Voter],
  size: Int,
  weight: Int,
  heads: Int,
  no_weight: Int,
  no_heads: Int,
) {
  require 0 <= size <= voters.size, weight > 0 or heads > 0
  require no_weight <= min(weight, 0), no_heads <= min(heads, 0)
  claim ways(voters, size, weight, heads) < ways(voters, size, no_weight, no_heads)

  if size > 0 {
    last = voters[size - 1]
    needing_anything_is_harder(voters, size - 1, weight, heads, no_weight, no_heads)
    needing_less_is_easier(
      voters,
      size - 1,
      no_weight - last.weight,
      no_heads - last.heads,
      weight - last.weight,
      heads - last.heads,
    )
  }
}
