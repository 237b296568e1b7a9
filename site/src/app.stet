import site
import widgets/dialog
import widgets/toasts
import widgets/tooltips
import ./sharing { SharedPlanQuestion }
import ./state
import ./views/charters { Charters }
import ./views/coalitions { Coalitions }
import ./views/controls { Controls }
import ./views/fair_rules { FairRules }
import ./views/findings { Findings }
import ./views/majorities { Majorities }
import ./views/masthead { Masthead }
import ./views/method { Method }
import ./views/ribbons { Ribbons }
import ./views/roster { RosterTable }

const config = site.Config { base: "./" }

// Starting over erases the saved charters, so it's only ever done after a yes.
claim before state.start_over() { dialog.confirm returned true }

view Page() {
  <div class="page">
    <Masthead/>
    if state.is_unreadable {
      <p class="alert warning" role="alert">
        "What was saved in this browser couldn’t be read, so this is the example."
      </p>
    }
    <main>
      <section id="picture" class="overview panel" aria-label="Weight and power" tabindex="-1">
        <Ribbons/>
        <Findings/>
      </section>
      <Controls/>
      <Coalitions/>
      <Majorities/>
      <FairRules/>
      <Charters/>
      <RosterTable/>
      <Method/>
    </main>
    <dialog.ConfirmDialog/>
    <SharedPlanQuestion/>
    <toasts.ToastList/>
    <tooltips.Tooltips/>
  </div>
}
