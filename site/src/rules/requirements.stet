// What the founders require of their rules.
import json { Json }
import ./game { Game }
import ./power { Power }

// They're in the order that the page lists them.
pub type Requirement = no_veto | no_wasted_vote | power_limit

pub type Limit = Int where 1 <= it <= 99

// `limit` is a percentage of all the power. It's remembered while it isn't required.
pub data Requirements {
  no_veto: Bool = true,
  no_wasted_vote: Bool = true,
  power_limit: Bool = false,
  limit: Limit = 50,
}

pub Requirements is Json

pub fn Requirements.has(self, requirement: Requirement) -> Bool {
  match requirement {
    :no_veto => @no_veto
    :no_wasted_vote => @no_wasted_vote
    :power_limit => @power_limit
  }
}

pub fn Requirements.is_empty(self) -> Bool { not Requirement.all.any(each => @has(each)) }

pub fn Requirements.set(edit self, requirement: Requirement, is_required: Bool) {
  match requirement {
    :no_veto => @no_veto = is_required
    :no_wasted_vote => @no_wasted_vote = is_required
    :power_limit => @power_limit = is_required
  }
}

// Whether a voter with this power breaks the requirement. `all_decisive` is all the voters' counts.
pub fn Requirements.forbids(self, requirement: Requirement, own: Power, all_decisive: Int) -> Bool {
  @has(requirement) and match requirement {
    :no_veto => own.blocks_alone
    :no_wasted_vote => own.never_matters
    :power_limit => 100 * own.decisive > @limit * all_decisive
  }
}

// The voters come heaviest first, as in an assembly.
pub fn Requirements.broken_in(self, game: Game) -> List<Requirement> {
  // The count settles the last voter first, and can stop far sooner if that's the heaviest.
  backward = Game { ..game, voters: game.voters.reversed() }
  powers = power.measure(backward).reversed()
  all_decisive = powers.sum(own => own.decisive)
  Requirement.all.filter(requirement => powers.any(own => @forbids(requirement, own, all_decisive)))
}

pub fn Requirements.is_out_of_reach(self, voters: Size) -> Bool {
  @power_limit and @limit * voters < 100
}
