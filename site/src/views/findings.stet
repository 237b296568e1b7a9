// Names whoever has too much power or none, beside the main picture.
import icons { Icon }
import ../rules/assembly { Seat }
import ../rules/banzhaf
import ../rules/findings
import ../rules/share
import ../state
import ../wording

pub view Findings() {
  live blockers = findings.blockers(state.current)
  live powerless = findings.powerless(state.current)
  live winning = banzhaf.count_winning(state.current.game)

  <div class="findings">
    <section id="blockers" class.alarming={not @blockers.is_empty()}>
      <h2><Icon name={icons.hand}/>"Can block every proposal alone"</h2>
      <Names seats={@blockers}/>
      <p class="why">
        if findings.ruler(state.current) is some(ruler) {
          "{ruler.name} can also pass any proposal alone."
        } else if @blockers.is_empty() {
          "Any one voter can be outvoted by the rest."
        } else {
          "Without that vote nothing passes, even if everyone else agrees."
        }
      </p>
    </section>
    <section id="powerless" class.alarming={not @powerless.is_empty()}>
      <h2><Icon name={icons.ghost}/>"Vote never matters"</h2>
      <Names seats={@powerless}/>
      <p class="why">
        if @powerless.is_empty() {
          "Every voter can tip at least one result."
        } else {
          "However the others vote, the result is already settled."
        }
      </p>
    </section>
    <Mismatch/>
    <p class="why">
      "Real power is how often a vote changes the result, compared with everyone else’s. Colors mark shared employers."
    </p>
    <p id="checked" class="why">
      "All {state.current.coalition_count().with_commas()} possible coalitions are counted, and {@winning.with_commas()} of them can pass a proposal."
    </p>
  </div>
}

view Names(seats: [Seat]) {
  names = seats.map(seat => wording.full_name(seat, state.roster))

  <p class="names" class.many={seats.sum(seat => seat.members.size) > 3}>
    {wording.names_or_nobody(names, nobody: "Nobody")}
  </p>
}

view Mismatch() {
  <section id="mismatch">
    <h2><Icon name={icons.scale}/>"Widest gap"</h2>
    if findings.furthest_from_weight(state.current) is some(seat) {
      <p>
        <strong>{seat.name}</strong>
        " has {share.text(seat.weight)} of the weight and {share.text(seat.power.index)} of the power."
      </p>
    } else {
      <p>"Everyone’s power is within a point of their weight."</p>
    }
    for lift in findings.lifted_by_heads(state.current) key lift.bloc {
      <p class="why">{wording.lift_note(lift, state.current.seats)}</p>
    }
  </section>
}
