// All that the page remembers.
import json { Json }
import unicode { name_key }
import ./charter { Charter, Rules }
import ./example
import ./founders { Roster }
import ./requirements { Requirements }

// `together` names the employers whose people are supposed to vote as one.
pub data Plan {
  roster: Roster,
  rules: Rules,
  together: List<Text>,
  charters: List<Charter>,
  // Older plans and links don't have these.
  required: Requirements = Requirements {},
} where names_differ(charters)

pub Plan is Json

fn names_differ(charters: [Charter]) -> Bool {
  Set.of(charters.map(saved => saved.name)).size == charters.size
}

// Nobody can see the order or the spelling of `together`, so a difference there isn't a change.
pub fn Plan.is_same_as(self, other: Plan) -> Bool {
  Plan { ..self, together: @blocs() } == Plan { ..other, together: other.blocs() }
}

fn Plan.blocs(self) -> List<Text> {
  founders.shared_employers(@roster).filter(employer => @votes_together(employer))
}

pub fn Plan.votes_together(self, employer: Str) -> Bool {
  @together.any(other => founders.is_same_name(other, employer))
}

// Saves the current rules. They take the place of any charter that has the same name.
pub fn Plan.save_charter(edit self, name: Str) {
  claim @charters.has(Charter { name, rules: @rules })
  claim every other in old @charters {
    name_key(other.name) == name_key(name) or @charters.has(other)
  }

  // It adds a charter just when the name is free, and makes up no other.
  claim @charters.size
    == old @charters.size
      + Int(every other in old @charters { name_key(other.name) != name_key(name) })
  claim every kept in @charters {
    (old @charters).has(kept) or kept == Charter { name, rules: @rules }
  }

  claim identical(self, Plan { ..old self, charters: @charters })

  saved = Charter { name, rules: @rules }
  if @charters.find_where(other => founders.is_same_name(other.name, name)) is some(at) {
    @charters[at] = saved
  } else {
    @charters.insert(0, saved)
  }
}

// A bloc that has lost its people is forgotten, so that it doesn't come back unasked.
pub fn Plan.set_roster(edit self, roster: Roster) {
  // A change of founders never costs a charter, or the rules that are being drafted.
  claim identical(self, Plan { ..old self, roster, together: @together })

  @roster = roster
  @together.retain(employer => founders.staff_size(roster, employer) > 1)
}

// Takes on someone else's plan, without losing a charter from either. The example's charters do
// go if nothing in it has been changed, since they're nobody's work.
pub fn Plan.adopt(edit self, shared: Plan) {
  claim @roster == shared.roster and @rules == shared.rules and @together == shared.together
  claim @required == shared.required
  claim old self == example.start() or every own in old @charters { @charters.has(own) }
  claim every theirs in shared.charters {
    any kept in @charters { stands_for(kept, theirs) }
  }

  // No charter is made up, and the example's aren't passed off as the sender's.
  claim every kept in @charters {
    (old self != example.start() and (old @charters).has(kept))
      or any theirs in shared.charters { stands_for(kept, theirs) }
  }

  // A name that was free means the same rules to both people.
  claim every theirs in shared.charters {
    is_free = old self == example.start() or not names_other_rules(old @charters, theirs)
    if is_free and not names_other_rules(shared.charters, theirs) {
      names_its_rules(@charters, theirs) and not names_other_rules(@charters, theirs)
    }
  }

  if self == example.start() { @charters.clear() }
  @roster = shared.roster
  @rules = shared.rules
  @together = shared.together
  @required = shared.required
  for theirs in reverse shared.charters { @add_beside_others(theirs) }
}

pub spec fn names_its_rules(charters: [Charter], one: Charter) -> Bool {
  any other in charters {
    name_key(other.name) == name_key(one.name) and other.rules == one.rules
  }
}

pub spec fn names_other_rules(charters: [Charter], one: Charter) -> Bool {
  any other in charters {
    name_key(other.name) == name_key(one.name) and other.rules != one.rules
  }
}

// It has the same rules, and the same name or that name with a number after it.
pub spec fn stands_for(kept: Charter, theirs: Charter) -> Bool {
  kept.rules == theirs.rules
    and (name_key(kept.name) == name_key(theirs.name) or any number: Int {
      numbered = "{theirs.name} ({number})"
      numbered.size <= Size.max_items() and name_key(kept.name) == name_key(numbered)
    })
}

// A charter is numbered if its name is taken by one that has other rules.
fn Plan.add_beside_others(edit self, theirs: Charter) {
  claim any kept in @charters { stands_for(kept, theirs) }
  claim every own in old @charters { @charters.has(own) }
  claim every kept in @charters { (old @charters).has(kept) or stands_for(kept, theirs) }
  claim identical(self, Plan { ..old self, charters: @charters })

  var name = theirs.name, number = 1
  while @charters.find_where(own => founders.is_same_name(own.name, name)) is some(at) {
    invariant name == theirs.name or name == "{theirs.name} ({number})"

    if @charters[at].rules == theirs.rules { return }
    number += 1
    name = "{theirs.name} ({number})"
  }

  @charters.insert(0, Charter { ..theirs, name })
}
