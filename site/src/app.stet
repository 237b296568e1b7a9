import site
import widgets/dialog
import widgets/toasts
import widgets/tooltips
import ./sharing { SharedPlanQuestion }
import ./views/charters { Charters }
import ./views/coalitions { Coalitions }
import ./views/controls { Controls }
import ./views/findings { Findings }
import ./views/majorities { Majorities }
import ./views/masthead { Masthead }
import ./views/method { Method }
import ./views/ribbons { Ribbons }
import ./views/roster { RosterTable }

const config = site.Config { base: "./" }

view Page() {
  <div class="page">
    <Masthead/>
    <main>
      <section class="overview panel" aria-label="Weight and power">
        <Ribbons/>
        <Findings/>
      </section>
      <Controls/>
      <Coalitions/>
      <Majorities/>
      <Charters/>
      <RosterTable/>
      <Method/>
    </main>
    <dialog.ConfirmDialog/>
    <SharedPlanQuestion/>
    <toasts.ToastList/>
    <tooltips.Tooltips/>
  </div>
}
