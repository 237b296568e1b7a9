import widgets/toasts
import widgets/tooltips
import ./views/charters { Charters }
import ./views/coalitions { Coalitions }
import ./views/controls { Controls }
import ./views/findings { Findings }
import ./views/majorities { Majorities }
import ./views/ribbons { Ribbons }
import ./views/roster { RosterTable }

view Page() {
  <div class="page">
    <header class="masthead">
      <hgroup>
        <h1>"Votes and " <em>"Real Power"</em></h1>
        <p>
          "A share of the votes isn’t a share of the say. Draft your community’s voting rules, and see who could really change a result."
        </p>
      </hgroup>
    </header>
    <main>
      <section class="overview panel" aria-label="Weight and power">
        <Ribbons/>
        <Findings/>
      </section>
      <Controls/>
      <Coalitions/>
      <Majorities/>
      <Charters/>
      <RosterTable/>
    </main>
    <toasts.ToastList/>
    <tooltips.Tooltips/>
  </div>
}
