// The plan, which is kept in the browser, and what follows from it.
import storage
import ./rules/assembly
import ./rules/charter { Blend, Majority }
import ./rules/game { Heads }
import ./rules/founders
import ./rules/plan

live saved = storage.slot("plan", plan.example())

pub live roster = @saved.value.roster
pub live rules = @saved.value.rules
pub live together = @saved.value.together

pub live current = assembly.convene(@roster, @rules, @together)
pub live shared_employers = founders.shared_employers(@roster)

// Each employer that could form a bloc has a color, numbered from 1. Everyone else has color 0.
pub fn tone_of(employer: Str) -> Int {
  (@shared_employers.find_where(shared => founders.is_same_name(shared, employer)) else -1) + 1
}

pub fn set_blend(blend: Blend) { @saved.change(it => it.rules.blend = blend) }

pub fn set_majority(majority: Majority) { @saved.change(it => it.rules.majority = majority) }

pub fn set_head_count(heads: Heads) { @saved.change(it => it.rules.head_count = heads) }

pub fn votes_together(employer: Str) -> Bool {
  @together.any(other => founders.is_same_name(other, employer))
}

pub fn set_together(employer: Str, is_together: Bool) {
  @saved.change(it => {
    it.together.retain(other => not founders.is_same_name(other, employer))
    if is_together { it.together.push(employer) }
  })
}
