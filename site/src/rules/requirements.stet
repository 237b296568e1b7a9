// What the founders require of their rules.
import json { Json }

// They're in the order that the page lists them.
pub type Requirement = no_veto | no_wasted_vote | power_limit

pub type Limit = Int where 1 <= it <= 99

// `limit` is a percentage of all the power. It's remembered while it isn't required.
pub data Requirements {
  no_veto: Bool = true,
  no_wasted_vote: Bool = true,
  power_limit: Bool = false,
  limit: Limit = 50,
}

pub Requirements is Json

pub fn Requirements.has(self, requirement: Requirement) -> Bool {
  match requirement {
    :no_veto => @no_veto
    :no_wasted_vote => @no_wasted_vote
    :power_limit => @power_limit
  }
}

pub fn Requirements.set(edit self, requirement: Requirement, is_required: Bool) {
  match requirement {
    :no_veto => @no_veto = is_required
    :no_wasted_vote => @no_wasted_vote = is_required
    :power_limit => @power_limit = is_required
  }
}
