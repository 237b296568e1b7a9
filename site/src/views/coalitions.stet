// Shows where the index comes from.
import ./ballot { Ballot }
import ./coalition_map { CoalitionMap }

pub view Coalitions() {
  <section id="coalitions" class="panel">
    <header>
      <hgroup>
        <h2>"Try a vote"</h2>
        <p>
          "Press a name to change that vote. A voter is "
          <em>"decisive"</em>
          " when a proposal passes and would fail without them. Power is a voter’s share of all such cases."
        </p>
      </hgroup>
    </header>
    <div class="halves">
      <Ballot/>
      <CoalitionMap/>
    </div>
  </section>
}
