// Where the founders say what they require of their rules, see whether they have it, and look for
// it.
import ../rules/requirements { Limit, Requirement }
import ../state
import ./search { Search }
import ./verdict { VerdictOn }

pub view FairRules() {
  <section id="fair-rules" class="panel">
    <header>
      <hgroup>
        <h2>"Find fair rules"</h2>
        <p>
          "Say what you require, whoever teams up. Rules are judged in every line-up, which is one setting of the “votes together” switches. A bloc is one voter."
        </p>
      </hgroup>
    </header>
    <div class="halves">
      <Checklist/>
      <div class="present">
        <h3>"The rules you’ve set"</h3>
        if state.required.is_empty() {
          <p class="muted">"Tick a requirement to have them checked."</p>
        } else {
          <VerdictOn rules={state.rules} can_show={true}/>
        }
      </div>
    </div>
    <Search/>
  </section>
}

view Checklist() {
  var is_refused = false
  live limit = state.required.limit

  fn enter_limit(entry: Str) {
    if entry.trim().to_int() is some(number) and Limit.of(number) is some(accepted) {
      state.set_limit(accepted)
      @is_refused = false
    } else {
      @is_refused = true
    }
  }

  // A link, Undo or another tab can set the limit too.
  task forget_refusal {
    restart on @limit

    @is_refused = false
  }

  <fieldset>
    <legend>"Your requirements"</legend>
    <label><Tick requirement={:no_veto}/>"Nobody can block alone"</label>
    <label><Tick requirement={:no_wasted_vote}/>"Every vote matters"</label>
    <label>
      <Tick requirement={:power_limit} aria-label="Nobody has over {@limit}% of the power"/>
      <span>
        "Nobody has over "
        // This waits for the whole entry, or typing 100 would leave a limit of 10.
        <input
          class="limit"
          aria-label="Limit on power, in percent"
          inputmode="numeric"
          value="{@limit}"
          on.change={enter_limit(value)}
        />
        "% of the power"
      </span>
    </label>
    if @is_refused {
      <small class="danger" role="alert">"Enter a whole number, from 1 to 99."</small>
    }
  </fieldset>
}

view Tick(requirement: Requirement, ...input) {
  <input
    type="checkbox"
    checked={state.required.has(requirement)}
    on.change={state.set_required(requirement, checked)}
    ...
  />
}
