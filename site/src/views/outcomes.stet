// Two bars of who holds the power under some rules: with colleagues apart, and together.
import ../rules/assembly { Seat }
import ../rules/charter { Rules }
import ../rules/findings
import ../rules/founders
import ../rules/share
import ../rules/what_if { Outcome }
import ../state
import ../wording

// `employer` is empty if nobody has a colleague.
pub view Outcomes(rules: Rules, employer: Str) {
  live both = what_if.compare(state.roster, rules, employer)

  <div class="outcome apart">
    <h4>"Voting separately"</h4>
    <Figures outcome={@both.apart} employer={employer}/>
  </div>
  if not employer.is_empty() {
    <div class="outcome together">
      <h4>"Voting as a bloc"</h4>
      <Figures outcome={@both.together} employer={employer}/>
    </div>
  }
}

view Figures(outcome: Outcome, employer: Str) {
  if not employer.is_empty() {
    <p class="held">
      <strong>{share.text(outcome.power)}</strong>
      " of the power, on {share.text(outcome.weight)} of the weight"
    </p>
  }
  <div class="power-bar" aria-hidden="true">
    for seat in staff_first(outcome.assembly.seats, employer)
        if seat.power.index > 0
        key seat.members[0] {
      <span
        class="tone-{state.tone_of(seat.employer)}"
        class.staff={founders.is_same_name(seat.employer, employer)}
        style.width="{share.percent(seat.power.index)}%"
        data-tip="{seat.name}: {share.text(seat.power.index)}"
      ></span>
    }
  </div>
  <dl>
    <Named label="Veto" seats={findings.blockers(outcome.assembly)}/>
    <Named label="No say" seats={findings.powerless(outcome.assembly)}/>
  </dl>
}

fn staff_first(seats: [Seat], employer: Str) -> List<Seat> {
  seats.sorted_by(seat => not founders.is_same_name(seat.employer, employer))
}

view Named(label: Str, seats: [Seat]) {
  <dt>{label}</dt>
  <dd class.alarming={not seats.is_empty()}>
    if seats.is_empty() { "nobody" } else { {wording.listed(seats.map(seat => seat.name))} }
  </dd>
}
