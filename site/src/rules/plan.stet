// All that the page remembers.
import json { Json }
import unicode { name_key }
import ./charter { Charter, Rules }
import ./founders { Roster }
import ./requirements { Requirements }

// `together` names the employers whose people are supposed to vote as one.
pub data Plan {
  roster: Roster,
  rules: Rules,
  together: List<Text>,
  charters: List<Charter>,
  // Older plans and links don't have these.
  required: Requirements = Requirements {},
} where names_differ(charters)

pub Plan is Json

fn names_differ(charters: [Charter]) -> Bool {
  Set.of(charters.map(saved => saved.name)).size == charters.size
}

// Whether a person would see no change, which is what Undo and its messages go by. Unlike `==`, it
// overlooks the order and the spelling of `together`, and any name there that makes no bloc. Only
// adoption.stet compares plans by `==`, to decide what a link may replace without asking.
pub fn Plan.is_same_as(self, other: Plan) -> Bool {
  Plan { ..self, together: @blocs() } == Plan { ..other, together: other.blocs() }
}

fn Plan.blocs(self) -> List<Text> {
  founders.shared_employers(@roster).filter(employer => @votes_together(employer))
}

pub fn Plan.votes_together(self, employer: Str) -> Bool {
  @together.any(other => founders.is_same_name(other, employer))
}

// Saves the current rules. They take the place of any charter that has the same name.
pub fn Plan.save_charter(edit self, name: Str) {
  claim @charters.has(Charter { name, rules: @rules })
  claim every other in old @charters {
    name_key(other.name) == name_key(name) or @charters.has(other)
  }

  // It adds a charter just when the name is free, and makes up no other.
  claim @charters.size
    == old @charters.size
      + Int(every other in old @charters { name_key(other.name) != name_key(name) })
  claim every kept in @charters {
    (old @charters).has(kept) or kept == Charter { name, rules: @rules }
  }

  claim identical(self, Plan { ..old self, charters: @charters })

  saved = Charter { name, rules: @rules }
  if @charters.find_where(other => founders.is_same_name(other.name, name)) is some(at) {
    @charters[at] = saved
  } else {
    @charters.insert(0, saved)
  }
}

// A bloc that has lost its people is forgotten, so that it doesn't come back unasked.
pub fn Plan.set_roster(edit self, roster: Roster) {
  // A change of founders never costs a charter, or the rules that are being drafted.
  claim identical(self, Plan { ..old self, roster, together: @together })

  @roster = roster
  @together.retain(employer => founders.staff_size(roster, employer) > 1)
}
