// Small labels that several parts of the page use.
import ../rules/power { Power }

pub view StandingMark(power: Power) {
  if power.passes_alone {
    <span class="mark veto">"rules alone"</span>
  } else if power.blocks_alone {
    <span class="mark veto">"veto"</span>
  } else if power.never_matters {
    <span class="mark">"no say"</span>
  }
}
