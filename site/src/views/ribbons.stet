// The main picture: each voter's share of the weight flows into their share of the power.
import ../drawing/ribbons { Band }
import ../rules/assembly { Seat }
import ../rules/power { Power }
import ../rules/share
import ../state

pub view Ribbons() {
  live seats = state.current.seats
  live weights = ribbons.stack(@seats.map(seat => seat.weight))
  live powers = ribbons.stack(@seats.map(seat => seat.power.index))

  <figure class="ribbons">
    <figcaption>
      <span><strong>"Voting weight"</strong><small>"on paper"</small></span>
      <span><strong>"Real power"</strong><small>"Banzhaf index"</small></span>
    </figcaption>
    <ol style.height="{ribbons.height}px">
      for at, seat in @seats key seat.members[0] {
        <Ribbon seat={seat} weight={@weights[at]} power={@powers[at]}/>
      }
    </ol>
  </figure>
}

view Ribbon(seat: Seat, weight: Band, power: Band) {
  <li class="tone-{state.tone_of(seat.employer)}">
    <span class="label weight" style.top="{weight.middle()}px">
      <span class="name">{seat.name}</span>
      <span class="sr-only">" has a weight of "</span>
      <span class="figure">{share.text(seat.weight)}</span>
    </span>
    <span
      class="end weight"
      style.top="{weight.top}px"
      style.height="{weight.bottom - weight.top}px"
    ></span>
    <svg viewBox="0 0 100 {ribbons.height}" preserveAspectRatio="none" aria-hidden="true">
      <path d={ribbons.outline(weight, power)}/>
    </svg>
    <span
      class="end power"
      style.top="{power.top}px"
      style.height="{power.bottom - power.top}px"
    ></span>
    <span class="label power" style.top="{power.middle()}px">
      <span class="sr-only">" and a power of "</span>
      <span class="figure">{share.text(seat.power.index)}</span>
      <StandingMark power={seat.power}/>
    </span>
  </li>
}

view StandingMark(power: Power) {
  if power.passes_alone {
    <span class="mark veto">"rules alone"</span>
  } else if power.blocks_alone {
    <span class="mark veto">"veto"</span>
  } else if power.never_matters {
    <span class="mark">"no say"</span>
  }
}
