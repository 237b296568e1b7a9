// Shares a plan as a link. It goes after the #, which a browser never sends to a server.
import browser { window }
import json
import router
import widgets/dialog { AlertDialog }
import widgets/toasts
import ./rules/adoption
import ./rules/plan { Plan }
import ./state

// A plan from a link, until the person says whether it may replace their own.
var offered: Plan? = none

pub action copy_link() {
  skip if running

  fragment: Href = "#plan={json.encode(state.whole_plan)}"
  address = window.location.href
  (here, _) = address.cut('#')
  if await Clipboard.write("{here}{fragment}") {
    toasts.show(
      "Copied a link to these founders, rules, requirements and charters.",
      kind: :success,
    )
  } else {
    toasts.show("This browser wouldn’t copy the link.", kind: :error)
  }
}

task open_link {
  restart on router.fragment()

  fragment = router.fragment()
  encoded = fragment.strip_prefix("plan=") else return
  if json.try_decode<Plan>(encoded) is some(shared) {
    if adoption.needs_consent(state.whole_plan, shared) {
      @offered = shared
    } else {
      state.adopt(shared)
    }
  } else {
    toasts.show("That link is damaged or cut short, so nothing was changed.", kind: :error)
  }

  // Otherwise a reload would open the link again, over any later changes.
  router.replace("#")
}

// This can't be a `dialog.confirm`, which takes the change of address as a refusal.
pub view SharedPlanQuestion() {
  if @offered is some(shared) {
    <AlertDialog class="confirm" aria-label="Open the shared plan?" on.close={@offered = none}>
      <h2>"Open the shared plan?"</h2>
      <p>"Its founders, rules and requirements will replace yours. Your saved charters stay."</p>
      <div class="confirm-buttons">
        <button on.click={@offered = none}>"Cancel"</button>
        <button
          class="primary"
          on.click={
            state.adopt(shared)
            @offered = none
          }
        >
          "Open it"
        </button>
      </div>
    </AlertDialog>
  }
}
