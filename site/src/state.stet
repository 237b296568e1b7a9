// The plan, which is kept in the browser, and what follows from it.
import storage
import ./rules/assembly
import ./rules/founders
import ./rules/plan

live saved = storage.slot("plan", plan.example())

pub live roster = @saved.value.roster
pub live rules = @saved.value.rules
pub live together = @saved.value.together

pub live current = assembly.convene(@roster, @rules, @together)
pub live shared_employers = founders.shared_employers(@roster)

// Each employer that could form a bloc has a color, numbered from 1. Everyone else has color 0.
pub fn tone_of(employer: Str) -> Int {
  (@shared_employers.find_where(shared => founders.is_same_name(shared, employer)) else -1) + 1
}
