// What opening a link does to a plan: the charters are merged, and the rest is replaced.
import unicode { name_key }
import ./charter { Charter }
import ./example
import ./founders
import ./plan { Plan }

part proofs/adoption

// A shared charter that has to go by another name here.
pub data Renaming { theirs: Text, yours: Text }

// Whether the person has to be asked before the shared plan replaces their own.
pub fn needs_consent(own: Plan, shared: Plan) -> Bool { not is_untouched(own) and own != shared }

// This and `needs_consent` let work go unasked, so they use `==`, which takes any difference for a
// change. `Plan.is_same_as` would overlook some.
fn is_untouched(plan: Plan) -> Bool { plan == example.start() }

// Takes on someone else's plan, without losing a charter from either. The example's charters do
// go if nothing in it has been changed, since they're nobody's work.
pub fn adopt(edit plan: Plan, shared: Plan) -> List<Renaming> {
  claim plan.roster == shared.roster
    and plan.rules == shared.rules
    and plan.together == shared.together
  claim plan.required == shared.required
  claim old plan == example.start() or every mine in old plan.charters { plan.charters.has(mine) }
  claim every theirs in shared.charters {
    any kept in plan.charters { stands_for(kept, theirs) }
  }

  // No charter is made up, and the example's aren't passed off as the sender's.
  claim every kept in plan.charters {
    (old plan != example.start() and (old plan.charters).has(kept))
      or any theirs in shared.charters { stands_for(kept, theirs) }
  }

  spec own = if old plan == example.start() { [] } else { old plan.charters }

  // A name that was free means the same rules to both people.
  claim every theirs in shared.charters {
    if is_undisputed(theirs, own, shared.charters) {
      names_its_rules(plan.charters, theirs) and not names_other_rules(plan.charters, theirs)
    }
  }

  // One that means something else here is reported, with a name that has its rules.
  claim every theirs in shared.charters {
    if names_other_rules(own, theirs) { is_reported(theirs, result, plan.charters) }
  }

  var charters: List<Charter> = if is_untouched(plan) { [] } else { plan.charters }
  renamings = merge(edit charters, shared.charters)

  // allow(slow-guard): the charters' names are checked once, in one pass, for each link.
  plan = Plan { ..shared, charters }
  renamings
}

// Adds the link's charters above those that are there, and numbers any whose name is taken.
fn merge(edit charters: List<Charter>, link: [Charter]) -> List<Renaming> {
  claim is_merged(link, old charters, link, charters, result)

  var renamings = List<Renaming>()

  // Each goes on top of those before it, so going backward leaves them in the link's order. If the
  // link gives one name to two sets of rules, it's then the later that keeps it.
  for at, theirs in reverse link {
    invariant is_merged(link[at..], old charters, link, charters, renamings)

    if is_at_odds(charters, theirs) {
      yours = find_or_add(edit charters, numbered(theirs, charters, link))
      renamings.insert(0, Renaming { theirs: theirs.name, yours })
    } else {
      _ = find_or_add(edit charters, theirs)
    }
  }

  renamings
}

// Returns the name as it's spelled among the charters, which may have had it already.
fn find_or_add(edit charters: List<Charter>, one: Charter) -> Text {
  proved require not names_other_rules(charters, one)
  claim name_key(result) == name_key(one.name) and charters.has(Charter { ..one, name: result })
  claim every own in old charters { charters.has(own) }
  claim every kept in charters { (old charters).has(kept) or kept == one }

  if charters.first_where(other => founders.is_same_name(other.name, one.name)) is some(found) {
    return found.name
  }

  charters.insert(0, one)
  one.name
}

// Whether one of these charters has its name, with other rules.
fn is_at_odds(charters: [Charter], one: Charter) -> Bool {
  charters.any(other => founders.is_same_name(other.name, one.name) and other.rules != one.rules)
}

// It takes the lowest number that makes a name which neither plan gives to other rules.
fn numbered(theirs: Charter, own: [Charter], link: [Charter]) -> Charter {
  claim stands_for(result, theirs)
  claim not names_other_rules(own, result) and not names_other_rules(link, result)

  var number = 2
  loop {
    tried = Charter { ..theirs, name: "{theirs.name} ({number})" }
    if not is_at_odds(own, tried) and not is_at_odds(link, tried) { return tried }
    number += 1
  }
}

// A link can be written by hand, and so give one name to two sets of rules.
pub spec fn is_undisputed(theirs: Charter, own: [Charter], link: [Charter]) -> Bool {
  not names_other_rules(own, theirs) and not names_other_rules(link, theirs)
}

pub spec fn names_its_rules(charters: [Charter], one: Charter) -> Bool {
  any other in charters {
    name_key(other.name) == name_key(one.name) and other.rules == one.rules
  }
}

pub spec fn names_other_rules(charters: [Charter], one: Charter) -> Bool {
  any other in charters {
    name_key(other.name) == name_key(one.name) and other.rules != one.rules
  }
}

pub spec fn is_reported(theirs: Charter, renamings: [Renaming], charters: [Charter]) -> Bool {
  any renamed in renamings {
    renamed.theirs == theirs.name and charters.has(Charter { ..theirs, name: renamed.yours })
  }
}

// It has the same rules, and the same name or that name with a number after it.
pub spec fn stands_for(kept: Charter, theirs: Charter) -> Bool {
  kept.rules == theirs.rules
    and (name_key(kept.name) == name_key(theirs.name) or any number: Int {
      numbered = "{theirs.name} ({number})"
      numbered.size <= Size.max_items() and name_key(kept.name) == name_key(numbered)
    })
}
