// Each voter's real power: their Banzhaf index, and whether they're one of the extremes.
import ./banzhaf { coalitions, times_decisive }
import ./game { Game, heads_in_favor, is_decisive, weight_in_favor, wins }
import ./share { Share }

pub data Power {
  // How many coalitions the voter is decisive in.
  decisive: Int,
  // That count as a share of all the voters' counts, which is the Banzhaf index.
  index: Share,
  blocks_alone: Bool,
  passes_alone: Bool,
  never_matters: Bool,
}

// Whether `power` is the truth about this voter.
pub spec fn describes(power: Power, game: Game, voter: Int) -> Bool {
  size = game.voters.size
  power.decisive == times_decisive(game, voter)
    and power.index == share.rounded(power.decisive, all_times_decisive(game))
    and power.blocks_alone == (every votes in coalitions(size) {
      if wins(game, votes) { votes.get(voter) == true }
    })
    and power.passes_alone == (every votes in coalitions(size) {
      if votes.get(voter) == true { wins(game, votes) }
    })
    and power.never_matters
      == (every votes in coalitions(size) { not is_decisive(game, votes, voter) })
}

pub spec fn all_times_decisive(game: Game) -> Int {
  range_list(0, game.voters.size).sum(voter => times_decisive(game, voter))
}

pub fn measure(game: Game) -> List<Power> {
  claim never panics except ["deep recursion"]
  claim result.size == game.voters.size
  claim every voter, power in result { describes(power, game, voter) }

  counts = banzhaf.count_decisive(game)
  total = counts.sum()
  var powers = List<Power>()
  for voter, decisive in counts {
    invariant powers.size == voter
    invariant every at, power in powers { describes(power, game, at) }

    powers.push(Power {
      decisive,
      index: share.of(decisive, total),
      blocks_alone: blocks_alone(game, voter),
      passes_alone: passes_alone(game, voter),
      never_matters: decisive == 0,
    })
  }

  powers
}

fn blocks_alone(game: Game, voter: Size) -> Bool {
  require voter < game.voters.size
  claim result == every votes in coalitions(game.voters.size) {
    if wins(game, votes) { votes.get(voter) == true }
  }

  all_others = List.filled_by(game.voters.size, at => at != voter)
  proof banzhaf.each_coalition_once(all_others)

  // If all the others together can't pass a proposal, then no fewer of them can.
  prove every votes in coalitions(game.voters.size) {
    if not votes[voter] and wins(game, votes) { wins(game, all_others) }
  } by {
    // A coalition without this voter is a part of all the others.
    support_never_hurts(game, votes, all_others)
  }

  not game.passes(all_others)
}

fn passes_alone(game: Game, voter: Size) -> Bool {
  require voter < game.voters.size
  claim result == every votes in coalitions(game.voters.size) {
    if votes.get(voter) == true { wins(game, votes) }
  }

  alone = List.filled_by(game.voters.size, at => at == voter)
  proof banzhaf.each_coalition_once(alone)

  // Whoever wins alone also wins in any company.
  prove every votes in coalitions(game.voters.size) {
    if votes[voter] and wins(game, alone) { wins(game, votes) }
  } by {
    support_never_hurts(game, alone, votes)
  }

  game.passes(alone)
}

// A coalition loses nothing when more voters join it.
proof fn support_never_hurts(game: Game, fewer: [Bool], more: [Bool]) {
  require fewer.size == more.size <= game.voters.size
  require every at, vote in fewer {
    if vote { more[at] }
  }

  claim weight_in_favor(game.voters, fewer) <= weight_in_favor(game.voters, more)
  claim heads_in_favor(game.voters, fewer) <= heads_in_favor(game.voters, more)

  if fewer.size > 0 {
    support_never_hurts(game, fewer[..fewer.size - 1], more[..more.size - 1])
  }
}
