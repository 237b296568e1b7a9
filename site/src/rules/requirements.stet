// What the founders require of their rules.
import json { Json }
import ./banzhaf { coalitions, times_decisive }
import ./game { Game, is_decisive, max_voters, wins }
import ./power { Power, all_times_decisive }

// They're in the order that the page lists them.
pub type Requirement = no_veto | no_wasted_vote | power_limit

pub type Limit = Int where 1 <= it <= 99

// `limit` is a percentage of all the power. It's remembered while it isn't required.
pub data Requirements {
  no_veto: Bool = true,
  no_wasted_vote: Bool = true,
  power_limit: Bool = false,
  limit: Limit = 50,
}

pub Requirements is Json

pub fn Requirements.has(self, requirement: Requirement) -> Bool {
  match requirement {
    :no_veto => @no_veto
    :no_wasted_vote => @no_wasted_vote
    :power_limit => @power_limit
  }
}

pub fn Requirements.is_empty(self) -> Bool { not Requirement.all.any(each => @has(each)) }

pub fn Requirements.set(edit self, requirement: Requirement, is_required: Bool) {
  match requirement {
    :no_veto => @no_veto = is_required
    :no_wasted_vote => @no_wasted_vote = is_required
    :power_limit => @power_limit = is_required
  }
}

// What each requirement means, over all the coalitions. One that isn't ticked is never broken.
pub spec fn breaks(
  required: Requirements,
  requirement: Requirement,
  game: Game,
  voter: Int,
) -> Bool {
  all = coalitions(game.voters.size)
  match requirement {
    :no_veto => required.no_veto and every votes in all {
      if wins(game, votes) { votes.get(voter) == true }
    }
    :no_wasted_vote => required.no_wasted_vote
      and every votes in all { not is_decisive(game, votes, voter) }
    :power_limit => required.power_limit
      and 100 * times_decisive(game, voter) > required.limit * all_times_decisive(game)
  }
}

pub spec fn is_broken(required: Requirements, requirement: Requirement, game: Game) -> Bool {
  any voter in 0..game.voters.size { breaks(required, requirement, game, voter) }
}

pub spec fn are_met(required: Requirements, game: Game) -> Bool {
  every requirement: Requirement { not is_broken(required, requirement, game) }
}

// Whether a voter with this power breaks the requirement. `all_decisive` is all the voters' counts.
pub fn Requirements.forbids(self, requirement: Requirement, own: Power, all_decisive: Int) -> Bool {
  @has(requirement) and match requirement {
    :no_veto => own.blocks_alone
    :no_wasted_vote => own.never_matters
    :power_limit => 100 * own.decisive > @limit * all_decisive
  }
}

pub proof fn forbids_what_breaks(
  required: Requirements,
  game: Game,
  powers: [Power],
  all_decisive: Int,
) {
  require powers.size == game.voters.size, all_decisive == powers.sum(own => own.decisive)
  require every voter, own in powers { power.describes(own, game, voter) }
  claim every voter, own in powers {
    every requirement: Requirement {
      required.forbids(requirement, own, all_decisive) == breaks(required, requirement, game, voter)
    }
  }

  prove powers.map(own => own.decisive)
    == range_list(0, powers.size).map(voter => times_decisive(game, voter))
  prove 0 <= all_decisive <= max_voters * (1 << max_voters)
}

pub fn Requirements.broken_in(self, game: Game) -> List<Requirement> {
  claim every requirement: Requirement {
    result.has(requirement) == is_broken(self, requirement, game)
  }

  claim result.is_empty() == are_met(self, game)

  powers = power.measure(game)
  all_decisive = powers.sum(own => own.decisive)
  proof forbids_what_breaks(self, game, powers, all_decisive)
  Requirement.all.filter(requirement => powers.any(own => @forbids(requirement, own, all_decisive)))
}

pub fn Requirements.is_out_of_reach(self, voters: Size) -> Bool {
  @power_limit and @limit * voters < 100
}
