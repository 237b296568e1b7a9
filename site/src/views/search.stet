// Runs the search for the nearest rules, away from the page's own thread, and shows its answer.
import icons { Icon }
import worker
import ../rules/charter { Rules }
import ../rules/search { Kept, Question }
import ../state
import ../wording

type Progress = idle | looking | ended(Rules?) | could_not_start

pub view Search() {
  var kept = Kept {}
  var progress = Progress.idle
  live question = Question {
    roster: state.roster,
    present: state.rules,
    required: state.required,
    kept: @kept,
  }

  action find() {
    skip if running

    asked = copy @question
    @progress = :looking
    answer = await worker.run(() => search.nearest(asked))
    if asked != @question { return }
    @progress = if answer is some(found) { :ended(found) } else { :could_not_start }
  }

  task drop_answer {
    restart on @question

    find.stop()
    @progress = :idle
  }

  <div id="search" tabindex="-1">
    <div class="row">
      <label><input type="checkbox" checked={edit @kept.blend}/>"Keep the blend"</label>
      <label><input type="checkbox" checked={edit @kept.majority}/>"Keep the majority"</label>
      <label><input type="checkbox" checked={edit @kept.head_count}/>"Keep the head count"</label>
      <button class="primary" disabled={state.required.is_empty()} on.click={find()}>
        <Icon name={icons.search}/>"Find the nearest rules"
      </button>
    </div>
    <div class="answer" role="status">
      match @progress {
        :idle => {}
        :looking => <p class="looking">
          <span class="spinner"></span>"Looking for the nearest rules…"
        </p>
        :could_not_start => <p>
          "The search couldn’t be loaded. Check your connection, and try again."
        </p>
        :ended(none) => {
          <p>"None of the rules tried meet your requirements."</p>
          <p class="muted">{wording.tried(@kept)}</p>
        }
        :ended(some(rules)) => if rules == state.rules {
          <p>"Your rules already meet your requirements."</p>
        } else {
          <p class="suggested">{wording.clause(rules, state.roster)}</p>
          <button on.click={state.use_rules(rules)}>"Use these rules"</button>
        }
      }
    </div>
  </div>
}
