// Two bars of who holds the power under some rules: with colleagues apart, and together.
import ../rules/assembly { Assembly, Seat }
import ../rules/charter { Rules }
import ../rules/findings
import ../rules/founders
import ../rules/share
import ../rules/what_if { Outcome }
import ../state
import ../wording

// `employer` is empty if nobody has a colleague.
pub view Outcomes(rules: Rules, employer: Str) {
  live both = what_if.compare(state.roster, rules, employer)

  <div class="outcome apart">
    <h4>"Voting separately"</h4>
    <Figures outcome={@both.apart} employer={employer}/>
  </div>
  if not employer.is_empty() {
    <div class="outcome together">
      <h4>"Voting as a bloc"</h4>
      <Figures outcome={@both.together} employer={employer}/>
    </div>
  }
}

view Figures(outcome: Outcome, employer: Str) {
  if not employer.is_empty() {
    <p class="held">
      <strong>{share.text(outcome.power)}</strong>
      " of the power, on {share.text(outcome.weight)} of the weight"
    </p>
  }
  <PowerSummary of={outcome.assembly} featured={employer}/>
}

// The featured employer's people come first and stand out. If it's empty, everyone does.
pub view PowerSummary(of: Assembly, featured: Str) {
  seats = of.seats.sorted_by(seat => not is_featured(seat, featured))

  <div class="power-bar" aria-hidden="true">
    for seat in seats if seat.power.index > 0 key seat.members[0] {
      <span
        class="tone-{state.tone_of(seat.employer)}"
        class.staff={is_featured(seat, featured)}
        style.width="{share.percent(seat.power.index)}%"
        data-tip="{seat.name}: {share.text(seat.power.index)}"
      ></span>
    }
  </div>
  <dl>
    <Named label="Veto" seats={findings.blockers(of)}/>
    <Named label="No say" seats={findings.powerless(of)}/>
  </dl>
  for lift in findings.lifted_by_heads(of) key lift.bloc {
    <p class="lift">{wording.lift_note(lift, of.seats)}</p>
  }
}

fn is_featured(seat: Seat, employer: Str) -> Bool {
  employer.is_empty() or founders.is_same_name(seat.employer, employer)
}

view Named(label: Str, seats: [Seat]) {
  <dt>{label}</dt>
  <dd class.alarming={not seats.is_empty()}>
    {wording.names_or_nobody(seats.map(seat => seat.name))}
  </dd>
}
