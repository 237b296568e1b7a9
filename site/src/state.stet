// The plan, which is kept in the browser, and what follows from it.
import storage
import widgets/toasts
import ./rules/assembly
import ./rules/charter { Blend, Charter, Majority, Rules }
import ./rules/game { Heads }
import ./rules/founders { Roster }
import ./rules/example
import ./rules/line_ups { LineUps }
import ./rules/plan { Plan }
import ./rules/requirements { Limit, Requirement }

live saved = storage.slot("plan", example.start(), on.outside_change: offer_undo.stop())

pub live is_unreadable = @saved.is_unreadable
pub live whole_plan = @saved.value
pub live roster = @saved.value.roster
pub live rules = @saved.value.rules
pub live together = @saved.value.together
pub live charters = @saved.value.charters
pub live required = @saved.value.required

pub live current = assembly.convene(@roster, @rules, @together)
pub live shared_employers = founders.shared_employers(@roster)
pub live line_ups = LineUps(@roster)

// Each employer that could form a bloc has a color, numbered from 1. Everyone else has color 0.
pub fn tone_of(employer: Str) -> Int {
  (@shared_employers.find_where(shared => founders.is_same_name(shared, employer)) else -1) + 1
}

// Undo puts back the whole plan, so any later change, here or in another tab, withdraws the offer.
fn change(make_change: pure fn(edit Plan)) {
  offer_undo.stop()
  @saved.change(make_change)
}

fn change_with_undo(message: Str, make_change: pure fn(edit Plan)) {
  before = copy @saved.value
  change(make_change)
  if @saved.value != before { offer_undo(message, before) }
}

action offer_undo(message: Text, before: Plan) {
  restart if running

  if await toasts.show_with_button(message, "Undo") { @saved.set(before) }
}

pub fn set_blend(blend: Blend) { change(it => it.rules.blend = blend) }

pub fn set_whole_votes(is_used: Bool) { change(it => it.rules.whole_votes = is_used) }

pub fn set_majority(majority: Majority) { change(it => it.rules.majority = majority) }

pub fn set_head_count(heads: Heads) { change(it => it.rules.head_count = heads) }

pub fn votes_together(employer: Str) -> Bool {
  @together.any(other => founders.is_same_name(other, employer))
}

pub fn set_together(employer: Str, is_together: Bool) {
  change(it => {
    it.together.retain(other => not founders.is_same_name(other, employer))
    if is_together { it.together.push(employer) }
  })
}

pub fn set_line_up(employers: [Text]) { change(it => it.together = employers.list()) }

pub fn set_required(requirement: Requirement, is_required: Bool) {
  change(it => it.required.set(requirement, is_required))
}

pub fn set_limit(limit: Limit) { change(it => it.required.limit = limit) }

pub fn save_charter(name: Str) {
  change_with_undo("Saved “{name}”.", it => it.save_charter(name))
}

pub fn use_charter(chosen: Charter) {
  change_with_undo("Now using “{chosen.name}”.", it => it.rules = chosen.rules)
}

pub fn use_rules(found: Rules) {
  change_with_undo("Now using the rules that were found.", it => it.rules = found)
}

pub fn delete_charter(name: Str) {
  change_with_undo("Deleted “{name}”.", it => it.charters.retain(other => other.name != name))
}

pub fn set_roster(people: Roster, message: Str) {
  change_with_undo(message, it => it.set_roster(people))
}

pub fn remove_founder(name: Str) {
  rest = Roster.of(@roster.filter(person => person.name != name)) else return
  set_roster(rest, "Removed {name}.")
}

pub fn adopt(shared: Plan) {
  change_with_undo("Opened the shared plan.", it => it.adopt(shared))
}

pub fn start_over() {
  change_with_undo("Started over.", it => it = example.start())
}
