// All that the page remembers.
import json { Json }
import ./charter { Charter, Rules }
import ./founders { Roster }

// `together` names the employers whose people are supposed to vote as one.
pub data Plan { roster: Roster, rules: Rules, together: List<Text>, charters: List<Charter> }
  where names_differ(charters)

pub Plan is Json

fn names_differ(charters: [Charter]) -> Bool {
  Set.of(charters.map(saved => saved.name)).size == charters.size
}

// Saves the current rules. They take the place of any charter that has the same name.
pub fn Plan.save_charter(edit self, name: Str) {
  saved = Charter { name, rules: @rules }
  if @charters.find_where(other => founders.is_same_name(other.name, name)) is some(at) {
    @charters[at] = saved
  } else {
    @charters.insert(0, saved)
  }
}

// A bloc that has lost its people is forgotten, so that it doesn't come back unasked.
pub fn Plan.set_roster(edit self, roster: Roster) {
  @roster = roster
  @together.retain(employer => founders.staff_size(roster, employer) > 1)
}
