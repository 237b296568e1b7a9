// The plan, which is kept in the browser, and what follows from it.
import storage
import widgets/toasts
import ./rules/adoption
import ./rules/assembly
import ./rules/charter { Blend, Charter, Majority, Rules }
import ./rules/game { Heads }
import ./rules/founders { Roster }
import ./rules/example
import ./rules/line_ups { LineUps }
import ./rules/plan { Plan }
import ./rules/requirements { Limit, Requirement }
import ./rules/roster_text { Listing }
import ./wording

live saved = storage.slot("plan", example.start())

pub live is_unreadable = @saved.is_unreadable
pub live whole_plan = @saved.value
pub live roster = @saved.value.roster
pub live rules = @saved.value.rules
pub live together = @saved.value.together
pub live charters = @saved.value.charters
pub live required = @saved.value.required

pub live current = assembly.convene(@roster, @rules, @together)
pub live shared_employers = founders.shared_employers(@roster)
pub live line_ups = LineUps(@roster)

// Each employer that could form a bloc has a color, numbered from 1. Everyone else has color 0.
pub fn tone_of(employer: Str) -> Int {
  (@shared_employers.find_where(shared => founders.is_same_name(shared, employer)) else -1) + 1
}

// `make_change` returns the message that goes with the offer of Undo. If the plan stays as it was,
// there's no offer, and no message either unless it `is_always_shown`.
fn change_with_undo(make_change: pure fn(edit Plan) -> Text, is_always_shown: Bool = false) {
  before = copy @saved.value
  message = @saved.change(make_change)
  if not @saved.value.is_same_as(before) {
    offer_undo(message, before)
  } else if is_always_shown {
    toasts.show(message)
  }
}

// Undo puts back the whole plan, so any later change, here or in another tab, withdraws the offer.
action offer_undo(message: Text, before: Plan) {
  restart if running

  after = copy @saved.value
  is_pressed = await race(
    () => toasts.show_with_button(message, "Undo"),
    () => {
      await until not @saved.value.is_same_as(after)
      false
    },
  )

  if is_pressed { @saved.set(before) }
}

pub fn set_blend(blend: Blend) { @saved.change(it => it.rules.blend = blend) }

pub fn set_whole_votes(is_used: Bool) { @saved.change(it => it.rules.whole_votes = is_used) }

pub fn set_majority(majority: Majority) { @saved.change(it => it.rules.majority = majority) }

pub fn set_head_count(heads: Heads) { @saved.change(it => it.rules.head_count = heads) }

pub fn set_together(employer: Str, is_together: Bool) {
  @saved.change(it => {
    it.together.retain(other => not founders.is_same_name(other, employer))
    if is_together { it.together.push(employer) }
  })
}

pub fn set_line_up(employers: [Text]) { @saved.change(it => it.together = employers.list()) }

pub fn set_required(requirement: Requirement, is_required: Bool) {
  @saved.change(it => it.required.set(requirement, is_required))
}

pub fn set_limit(limit: Limit) { @saved.change(it => it.required.limit = limit) }

pub fn save_charter(name: Str) {
  change_with_undo(it => {
    it.save_charter(name)
    "Saved “{name}”."
  })
}

pub fn use_charter(chosen: Charter) {
  change_with_undo(it => {
    it.rules = chosen.rules
    "Now using “{chosen.name}”."
  })
}

pub fn use_rules(found: Rules) {
  change_with_undo(it => {
    it.rules = found
    "Now using the rules that were found."
  })
}

pub fn delete_charter(name: Str) {
  change_with_undo(it => {
    it.charters.retain(other => other.name != name)
    "Deleted “{name}”."
  })
}

pub fn set_roster(people: Roster, message: Str, is_always_shown: Bool = false) {
  change_with_undo(it => {
    it.set_roster(people)
    Text(message)
  }, is_always_shown: is_always_shown)
}

// The line that was taken for headings may be a newcomer, so that's said even if nothing changes.
pub fn use_list(listing: Listing) {
  set_roster(listing.people, wording.replaced(listing), is_always_shown: listing.has_headings)
}

pub fn remove_founder(name: Str) {
  rest = Roster.of(@roster.filter(person => person.name != name)) else return
  set_roster(rest, "Removed {name}.")
}

pub fn adopt(shared: Plan) {
  change_with_undo(it => wording.opened(adoption.adopt(edit it, shared)))
}

pub fn start_over() {
  change_with_undo(it => {
    it = example.start()
    "Started over."
  })
}
