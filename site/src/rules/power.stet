// Each voter's real power: their Banzhaf index, and whether they're one of the extremes.
import ./banzhaf { coalitions, times_decisive }
import ./game { Game, Voter, heads_in_favor, is_decisive, max_voters, weight_in_favor, wins }
import ./share { Share }

part proofs/power

pub data Power {
  // How many coalitions the voter is decisive in.
  decisive: Int,
  // That count as a share of all the voters' counts, which is the Banzhaf index.
  index: Share,
  blocks_alone: Bool,
  passes_alone: Bool,
  never_matters: Bool,
}

// Whether `power` is the truth about this voter.
pub spec fn describes(power: Power, game: Game, voter: Int) -> Bool {
  size = game.voters.size
  power.decisive == times_decisive(game, voter)
    and 0 <= power.decisive <= 1 << max_voters
    and power.index == share.rounded(power.decisive, all_times_decisive(game))
    and power.blocks_alone == (every votes in coalitions(size) {
      if wins(game, votes) { votes.get(voter) == true }
    })
    and power.passes_alone == (every votes in coalitions(size) {
      if votes.get(voter) == true { wins(game, votes) }
    })
    and power.never_matters
      == (every votes in coalitions(size) { not is_decisive(game, votes, voter) })
}

pub spec fn all_times_decisive(game: Game) -> Int {
  range_list(0, game.voters.size).sum(voter => times_decisive(game, voter))
}

// The voters can be in any order, but it's quickest with the heaviest first, as in an assembly.
pub fn measure(game: Game) -> List<Power> {
  claim never panics except ["deep recursion"]
  claim result.size == game.voters.size
  claim every voter, power in result { describes(power, game, voter) }

  // The count settles the last voter first, and can stop far sooner if that's the heaviest.
  backward = Game { ..game, voters: game.voters.reversed() }
  powers = measure_as_listed(backward).reversed()
  prove every voter, power in powers { describes(power, game, voter) } by {
    order_is_ignored(backward, game, power, voter)
  }

  powers
}

fn measure_as_listed(game: Game) -> List<Power> {
  claim never panics except ["deep recursion"]
  claim result.size == game.voters.size
  claim every voter, power in result { describes(power, game, voter) }

  counts = banzhaf.count_decisive(game)
  total = counts.sum()
  var powers = List<Power>()
  for voter, decisive in counts {
    invariant powers.size == voter
    invariant every at, power in powers { describes(power, game, at) }

    powers.push(Power {
      decisive,
      index: share.of(decisive, total),
      blocks_alone: blocks_alone(game, voter),
      passes_alone: passes_alone(game, voter),
      never_matters: decisive == 0,
    })
  }

  powers
}

fn blocks_alone(game: Game, voter: Size) -> Bool {
  require voter < game.voters.size
  claim result == every votes in coalitions(game.voters.size) {
    if wins(game, votes) { votes.get(voter) == true }
  }

  all_others = List.filled_by(game.voters.size, at => at != voter)
  proof banzhaf.each_coalition_once(all_others)

  // If all the others together can't pass a proposal, then no fewer of them can.
  prove every votes in coalitions(game.voters.size) {
    if not votes[voter] and wins(game, votes) { wins(game, all_others) }
  } by {
    // A coalition without this voter is a part of all the others.
    support_never_hurts(game, votes, all_others)
  }

  not game.passes(all_others)
}

fn passes_alone(game: Game, voter: Size) -> Bool {
  require voter < game.voters.size
  claim result == every votes in coalitions(game.voters.size) {
    if votes.get(voter) == true { wins(game, votes) }
  }

  alone = List.filled_by(game.voters.size, at => at == voter)
  proof banzhaf.each_coalition_once(alone)

  // Whoever wins alone also wins in any company.
  prove every votes in coalitions(game.voters.size) {
    if votes[voter] and wins(game, alone) { wins(game, votes) }
  } by {
    support_never_hurts(game, alone, votes)
  }

  game.passes(alone)
}

pub spec fn is_sidelined(power: Power) -> Bool {
  power.never_matters and not power.blocks_alone and not power.passes_alone
}

// If it takes over half of the weight, whoever can pass proposals alone can also block them, and
// nobody else has any say.
pub proof fn one_ruler(game: Game, rulers: Power, ruler: Size, others: Power, other: Size) {
  require ruler < game.voters.size, other < game.voters.size
  require game.voters.sum(voter => Int(voter.weight)) < 2 * game.weight_needed
  require describes(rulers, game, ruler), describes(others, game, other), rulers.passes_alone
  claim rulers.blocks_alone
  claim other == ruler or is_sidelined(others)

  size = game.voters.size

  // A coalition without the ruler is opposed by one that wins, and both sides can't have over half.
  prove every votes in coalitions(size) { wins(game, votes) == votes[ruler] } by {
    banzhaf.each_coalition_once(votes.map(vote => not vote))
    sides_add_up(game.voters, votes)
  }

  if other != ruler {
    prove every votes in coalitions(size) { not is_decisive(game, votes, other) } by {
      banzhaf.each_coalition_once(votes.with_item_at(other, false))
    }

    banzhaf.each_coalition_once(List.filled_by(size, at => at == ruler))
    banzhaf.each_coalition_once(List.filled_by(size, at => at == other))
  }
}

// Listing the voters backward changes nobody's power.
pub proof fn order_is_ignored(backward: Game, game: Game, power: Power, voter: Size) {
  require banzhaf.is_reversal(backward, game), voter < game.voters.size
  require describes(power, backward, game.voters.size - 1 - voter)
  claim describes(power, game, voter)

  size = game.voters.size
  prove every at in 0..size {
    times_decisive(game, at) == times_decisive(backward, size - 1 - at)
  } by {
    banzhaf.order_is_ignored(backward, game, at)
  }

  counts = range_list(0, size).map(at => times_decisive(game, at))
  counts_backward = range_list(0, size).map(at => times_decisive(backward, at))
  sum_backward(counts, counts_backward)
  prove all_times_decisive(game) == counts.sum()
  prove all_times_decisive(backward) == counts_backward.sum()
  prove power.never_matters == (power.decisive == 0)
  prove (times_decisive(game, voter) == 0)
    == every votes in coalitions(size) { not is_decisive(game, votes, voter) }

  // Each coalition is on the list backward too, and wins the one game if it wins the other.
  prove every votes in coalitions(size) {
    coalitions(size).has(votes.reversed())
      and wins(game, votes) == wins(backward, votes.reversed())
      and wins(backward, votes) == wins(game, votes.reversed())
  } by {
    banzhaf.each_coalition_once(votes.reversed())
    tallies_backward(game.voters, votes)
    tallies_backward(backward.voters, votes)
  }
}

// A coalition loses nothing when more voters join it.
proof fn support_never_hurts(game: Game, fewer: [Bool], more: [Bool]) {
  require fewer.size == more.size <= game.voters.size
  require every at, vote in fewer {
    if vote { more[at] }
  }

  claim weight_in_favor(game.voters, fewer) <= weight_in_favor(game.voters, more)
  claim heads_in_favor(game.voters, fewer) <= heads_in_favor(game.voters, more)

  if fewer.size > 0 {
    support_never_hurts(game, fewer[..fewer.size - 1], more[..more.size - 1])
  }
}
