// All that the page remembers.
import json { Json }
import unicode { name_key }
import ./charter { Charter, Rules }
import ./example
import ./founders { Roster }
import ./requirements { Requirements }

// `together` names the employers whose people are supposed to vote as one.
pub data Plan {
  roster: Roster,
  rules: Rules,
  together: List<Text>,
  charters: List<Charter>,
  // Older plans and links don't have these.
  required: Requirements = Requirements {},
} where names_differ(charters)

pub Plan is Json

fn names_differ(charters: [Charter]) -> Bool {
  Set.of(charters.map(saved => saved.name)).size == charters.size
}

// Nobody can see the order or the spelling of `together`, so a difference there isn't a change.
pub fn Plan.is_same_as(self, other: Plan) -> Bool {
  Plan { ..self, together: @blocs() } == Plan { ..other, together: other.blocs() }
}

fn Plan.blocs(self) -> List<Text> {
  founders.shared_employers(@roster).filter(employer => @votes_together(employer))
}

pub fn Plan.votes_together(self, employer: Str) -> Bool {
  @together.any(other => founders.is_same_name(other, employer))
}

// Saves the current rules. They take the place of any charter that has the same name.
pub fn Plan.save_charter(edit self, name: Str) {
  claim @charters.has(Charter { name, rules: @rules })
  claim every other in old @charters {
    name_key(other.name) == name_key(name) or @charters.has(other)
  }

  // It adds a charter just when the name is free, and makes up no other.
  claim @charters.size
    == old @charters.size
      + Int(every other in old @charters { name_key(other.name) != name_key(name) })
  claim every kept in @charters {
    (old @charters).has(kept) or kept == Charter { name, rules: @rules }
  }

  claim identical(self, Plan { ..old self, charters: @charters })

  saved = Charter { name, rules: @rules }
  if @charters.find_where(other => founders.is_same_name(other.name, name)) is some(at) {
    @charters[at] = saved
  } else {
    @charters.insert(0, saved)
  }
}

// A bloc that has lost its people is forgotten, so that it doesn't come back unasked.
pub fn Plan.set_roster(edit self, roster: Roster) {
  // A change of founders never costs a charter, or the rules that are being drafted.
  claim identical(self, Plan { ..old self, roster, together: @together })

  @roster = roster
  @together.retain(employer => founders.staff_size(roster, employer) > 1)
}

// A shared charter that has to go by another name here.
pub data Renaming { theirs: Text, yours: Text }

// Takes on someone else's plan, without losing a charter from either. The example's charters do
// go if nothing in it has been changed, since they're nobody's work.
pub fn Plan.adopt(edit self, shared: Plan) -> List<Renaming> {
  claim @roster == shared.roster and @rules == shared.rules and @together == shared.together
  claim @required == shared.required
  claim old self == example.start() or every mine in old @charters { @charters.has(mine) }
  claim every theirs in shared.charters {
    any kept in @charters { stands_for(kept, theirs) }
  }

  // No charter is made up, and the example's aren't passed off as the sender's.
  claim every kept in @charters {
    (old self != example.start() and (old @charters).has(kept))
      or any theirs in shared.charters { stands_for(kept, theirs) }
  }

  spec own = if old self == example.start() { [] } else { old @charters }

  // A name that was free means the same rules to both people.
  claim every theirs in shared.charters {
    if is_undisputed(theirs, own, shared.charters) {
      names_its_rules(@charters, theirs) and not names_other_rules(@charters, theirs)
    }
  }

  // One that means something else here is reported, with a name that has its rules.
  claim every theirs in shared.charters {
    if names_other_rules(own, theirs) { is_reported(theirs, result, @charters) }
  }

  if self == example.start() { @charters.clear() }
  @roster = shared.roster
  @rules = shared.rules
  @together = shared.together
  @required = shared.required

  var renamings = List<Renaming>()
  for at, theirs in reverse shared.charters {
    invariant every kept in own { @charters.has(kept) }
    invariant every other in shared.charters {
      if is_undisputed(other, own, shared.charters) { not names_other_rules(@charters, other) }
    }

    invariant every done in shared.charters[at..] {
      if is_undisputed(done, own, shared.charters) { names_its_rules(@charters, done) }
    }

    // The charters that were added so far leave a taken name taken, and a free one free.
    spec before = @charters
    spec reported = renamings
    prove if names_other_rules(own, theirs) { names_other_rules(before, theirs) }
    prove if is_undisputed(theirs, own, shared.charters) { not names_other_rules(before, theirs) }
    if @add_beside_others(theirs, shared.charters) is some(yours) {
      renamings.insert(0, Renaming { theirs: theirs.name, yours })
      prove is_reported(theirs, renamings, @charters)
    }

    // Those that were reported before still are.
    prove every renamed in reported { renamings.has(renamed) }
    prove every done in shared.charters {
      if is_reported(done, reported, before) { is_reported(done, renamings, @charters) }
    }

    prove if is_undisputed(theirs, own, shared.charters) { names_its_rules(@charters, theirs) }
  }

  renamings
}

// A link can be written by hand, and so give one name to two sets of rules.
pub spec fn is_undisputed(theirs: Charter, own: [Charter], link: [Charter]) -> Bool {
  not names_other_rules(own, theirs) and not names_other_rules(link, theirs)
}

pub spec fn names_its_rules(charters: [Charter], one: Charter) -> Bool {
  any other in charters {
    name_key(other.name) == name_key(one.name) and other.rules == one.rules
  }
}

pub spec fn names_other_rules(charters: [Charter], one: Charter) -> Bool {
  any other in charters {
    name_key(other.name) == name_key(one.name) and other.rules != one.rules
  }
}

pub spec fn is_reported(theirs: Charter, renamings: [Renaming], charters: [Charter]) -> Bool {
  any renamed in renamings {
    renamed.theirs == theirs.name and charters.has(Charter { ..theirs, name: renamed.yours })
  }
}

// It has the same rules, and the same name or that name with a number after it.
pub spec fn stands_for(kept: Charter, theirs: Charter) -> Bool {
  kept.rules == theirs.rules
    and (name_key(kept.name) == name_key(theirs.name) or any number: Int {
      numbered = "{theirs.name} ({number})"
      numbered.size <= Size.max_items() and name_key(kept.name) == name_key(numbered)
    })
}

// A charter is numbered if its name is taken by one that has other rules, and then this returns
// the name that it has here.
fn Plan.add_beside_others(edit self, theirs: Charter, link: [Charter]) -> Text? {
  proved require link.has(theirs)
  claim any kept in @charters { stands_for(kept, theirs) }
  claim every own in old @charters { @charters.has(own) }
  claim every kept in @charters { (old @charters).has(kept) or stands_for(kept, theirs) }
  claim every other in link {
    if is_undisputed(other, old @charters, link) { not names_other_rules(@charters, other) }
  }

  claim every other in link {
    if names_its_rules(old @charters, other) { names_its_rules(@charters, other) }
  }

  claim (result is not none) == names_other_rules(old @charters, theirs)
  claim if result is some(name) {
    @charters.has(Charter { ..theirs, name })
  } else {
    names_its_rules(@charters, theirs)
  }

  claim identical(self, Plan { ..old self, charters: @charters })

  is_taken = is_at_odds(@charters, theirs)
  var added = if is_taken { numbered(theirs, @charters, link) } else { theirs }
  if @charters.first_where(own => founders.is_same_name(own.name, added.name)) is some(own) {
    added.name = own.name
  } else {
    @charters.insert(0, added)
  }

  if is_taken { added.name } else { none }
}

// Whether one of these charters has its name, with other rules.
fn is_at_odds(charters: [Charter], one: Charter) -> Bool {
  charters.any(other => founders.is_same_name(other.name, one.name) and other.rules != one.rules)
}

// It takes the lowest number that makes a name which neither plan gives to other rules.
fn numbered(theirs: Charter, own: [Charter], link: [Charter]) -> Charter {
  claim stands_for(result, theirs)
  claim not names_other_rules(own, result) and not names_other_rules(link, result)

  var number = 2
  loop {
    tried = Charter { ..theirs, name: "{theirs.name} ({number})" }
    if not is_at_odds(own, tried) and not is_at_odds(link, tried) { return tried }
    number += 1
  }
}
