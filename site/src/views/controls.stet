// The controls for the rules, which stay in view beside whatever they change.
import ../rules/charter { Basis, Percent, majorities }
import ../rules/founders
import ../state
import ../wording
import ./blend_picker { BlendPicker }
import ./outcomes { PowerSummary }
import ./slider { Slider }

pub view Controls() {
  <aside id="rules" class="controls panel" aria-label="The rules">
    <fieldset>
      <legend>"Blend the weights"</legend>
      <BlendPicker/>
      for basis in Basis.all { <BlendSlider basis={basis}/> }
      <label class="whole-votes">
        <input
          type="checkbox"
          checked={state.rules.whole_votes}
          on.change={state.set_whole_votes(checked)}
        />
        "Use whole votes"
      </label>
    </fieldset>
    <fieldset>
      <legend>"Set what it takes to pass"</legend>
      <MajoritySlider/>
      <HeadCountSlider/>
    </fieldset>
    <fieldset>
      <legend>"Let colleagues vote together"</legend>
      for employer in state.shared_employers {
        <BlocSwitch employer={employer}/>
      }
      if state.shared_employers.is_empty() {
        <small class="muted">"No two founders have the same employer."</small>
      }
    </fieldset>
    // On a narrow screen the main picture is out of sight, so the result is repeated here.
    <div class="glance">
      <strong>"Real power under these rules"</strong>
      <PowerSummary of={state.current} featured=""/>
    </div>
  </aside>
}

view BlendSlider(basis: Basis) {
  var start = state.rules.blend
  live percent = state.rules.blend.part(basis)

  // Each step of a drag is worked out from where it started, or rounding would add up and change
  // the proportion of the other two parts. It starts afresh if something else has set the blend.
  fn slide_to(target: Percent) {
    if @start.with_part(basis, @percent) != state.rules.blend { @start = state.rules.blend }
    state.set_blend(@start.with_part(basis, target))
  }

  <Slider
    label={basis.label}
    reading="{@percent}%"
    position={@percent}
    last={100}
    on.slide={slide_to(value)}
  />
}

view MajoritySlider() {
  live majority = state.rules.majority

  <Slider
    label="Majority of the weight"
    reading={wording.majority(@majority)}
    position={@majority.position()}
    last={majorities.size - 1}
    on.slide={state.set_majority(majorities[value])}
  />
}

view HeadCountSlider() {
  <Slider
    label="Head count"
    reading={wording.head_count(state.rules.head_count, state.roster.size)}
    position={state.current.game.heads_needed}
    last={state.roster.size}
    on.slide={state.set_head_count(value)}
  />
}

view BlocSwitch(employer: Str) {
  <label class="bloc tone-{state.tone_of(employer)}">
    <input
      type="checkbox"
      role="switch"
      aria-label="{employer} votes together"
      checked={state.whole_plan.votes_together(employer)}
      on.change={state.set_together(employer, checked)}
    />
    <span class="swatch"></span>
    <span class="employer">{employer}</span>
    <small>{wording.people(founders.staff_size(state.roster, employer))}</small>
  </label>
}
