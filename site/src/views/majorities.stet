// A chart of everyone's power under every majority, to help choose one.
import ../drawing/layers
import ../rules/assembly { Seat }
import ../rules/charter { Majority, majorities }
import ../rules/power { Power }
import ../rules/sweep { Stop }
import ../state
import ../wording

// These are live values of their own, so that a change of majority doesn't repeat the sweep.
live voters = state.current.game.voters
live total_weight = state.current.total_weight
live heads_needed = state.current.game.heads_needed
live stops = sweep.over_majorities(@voters, @total_weight, @heads_needed)

const labeled: List<Majority> = [
  :more_than_half, :at_least(60), :two_thirds, :at_least(75), :at_least(90), :at_least(100),
]

pub view Majorities() {
  <section id="majorities" class="panel">
    <header>
      <hgroup>
        <h2>"Power at every majority"</h2>
        <p>
          "The same weights can give very different power. Each layer is one voter’s share. Press a column to set that majority."
        </p>
      </hgroup>
      <p class="advice">{wording.advice(sweep.clear_stretches(@stops))}</p>
    </header>
    <div class="chart" aria-hidden="true">
      <svg viewBox="0 0 {majorities.size} 100" preserveAspectRatio="none">
        for at, seat in state.current.seats key at {
          <path
            class="tone-{state.tone_of(seat.employer)}"
            class.odd={at % 2 == 1}
            d={layers.outline(@stops, at)}
          />
        }
      </svg>
      <div class="stops">
        for at, stop in @stops key at { <Column stop={stop}/> }
      </div>
      <div class="names">
        for at, seat in state.current.seats key at { <LayerName seat={seat} voter={at}/> }
      </div>
      <div class="strip-names"><span>"A veto"</span><span>"No say"</span></div>
    </div>
    for at, seat in state.current.seats key at {
      stretches = sweep.lifted_stretches(@stops, @voters, at)
      if not stretches.is_empty() { <p class="lift">{wording.chart_note(seat, stretches)}</p> }
    }
  </section>
}

// The majority slider does the same from the keyboard.
view Column(stop: Stop) {
  <div
    class="stop"
    role="presentation"
    class.chosen={stop.majority == state.rules.majority}
    data-tip={summary(stop)}
    on.click={state.set_majority(stop.majority)}
  >
    <span class="strip" class.has-veto={stop.has_veto()}></span>
    <span class="strip" class.wasteful={stop.wastes_a_vote()}></span>
    if labeled.has(stop.majority) {
      <span class="tick">{wording.short_majority(stop.majority)}</span>
    }
  </div>
}

fn summary(stop: Stop) -> Text {
  blockers = names_where(stop, power => power.blocks_alone)
  powerless = names_where(stop, power => power.never_matters)
  "At {wording.majority(stop.majority)}. Veto: {blockers}. No say: {powerless}."
}

fn names_where(stop: Stop, is_wanted: fn(Power) -> Bool) -> Text {
  var names = List<Text>()
  for at, seat in state.current.seats {
    if is_wanted(stop.powers[at]) { names.push(seat.name) }
  }

  wording.names_or_nobody(names)
}

// Names go beside the last column, since unanimity gives the layers the most even heights.
view LayerName(seat: Seat, voter: Size) {
  last = @stops.last() else return
  (top, bottom) = (layers.top(last, voter), layers.top(last, voter + 1))

  if bottom - top > 4.0 {
    <span style.top="{(top + bottom) / 2.0}%">{seat.name}</span>
  }
}
