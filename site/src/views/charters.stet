// The saved charters, each tried with one employer's people voting separately and together.
import icons { Icon }
import ../rules/charter { Charter, Rules }
import ../rules/founders
import ../state
import ../wording
import ./outcomes { Outcomes }
import ./verdict { VerdictOn }

pub view Charters() {
  var picked = ""

  // The largest employer stands in until one is picked, or if that one has gone.
  live employer = state.shared_employers.first_where(name => name == @picked)
    else state.shared_employers.max_by(name => founders.staff_size(state.roster, name))
    else ""

  <section id="charters" class="panel">
    <header>
      <hgroup>
        <h2>"What if colleagues vote together?"</h2>
        <p>
          if @employer.is_empty() {
            "Give two founders the same employer, and each charter will show what they could do as a bloc."
          } else {
            "Each charter is tried on today’s founders twice: with everyone voting for themselves, and with {@employer}’s people voting as one."
          }
        </p>
      </hgroup>
      <div class="row choices" role="group" aria-label="Employer">
        for name in state.shared_employers {
          <button
            class="small tone-{state.tone_of(name)}"
            aria-pressed={name == @employer}
            on.click={@picked = name}
          >
            <span class="swatch"></span>{name}
          </button>
        }
      </div>
    </header>
    <ul id="charter-list" tabindex="-1">
      <li class="draft">
        <div class="about">
          <h3>"The rules you’ve set"</h3>
          <Clause rules={state.rules}/>
          <SaveForm/>
        </div>
        <Outcomes rules={state.rules} employer={@employer}/>
      </li>
      for saved in state.charters key saved.name {
        <SavedCharter saved={saved} employer={@employer}/>
      }
    </ul>
    if state.charters.is_empty() {
      <p class="muted">"No charters are saved. Name your rules to keep them for comparison."</p>
    }
  </section>
}

view Clause(rules: Rules) {
  <p class="clause">{wording.clause(rules, state.roster)}</p>
}

view SaveForm() {
  var typed = ""
  live name = founders.tidy(@typed)
  live is_taken = state.charters.any(saved => founders.is_same_name(saved.name, @name))

  fn save() {
    if @name.is_empty() { return }
    state.save_charter(@name)
    @typed = ""
  }

  <form on.submit={save()}>
    <input
      aria-label="Charter’s name"
      placeholder="Name this charter"
      maxlength="40"
      value={edit @typed}
    />
    <button class="primary" disabled={@name.is_empty()}>
      if @is_taken { "Replace" } else { "Save" }
    </button>
  </form>
}

view SavedCharter(saved: Charter, employer: Str) {
  <li class="saved">
    <div class="about">
      <h3>
        <span class="title">{saved.name}</span> if saved.rules == state.rules {
          <span class="badge primary">"in use"</span>
        }
      </h3>
      <Clause rules={saved.rules}/>
      if not state.required.is_empty() {
        <div class="judged"><VerdictOn rules={saved.rules}/></div>
      }
      <div class="row">
        <button class="small" aria-label="Use {saved.name}" on.click={state.use_charter(saved)}>
          "Use"
        </button>
        <button
          class="small ghost"
          aria-label="Delete {saved.name}"
          on.click={state.delete_charter(saved.name)}
        >
          <Icon name={icons.trash}/>"Delete"
        </button>
      </div>
    </div>
    <Outcomes rules={saved.rules} employer={employer}/>
  </li>
}
