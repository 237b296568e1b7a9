// Every coalition at once, with one voter's decisive ones picked out.
import ../drawing/coalition_map { Grid, Square }
import ../state
import ../trial

live grid = Grid(state.current.game)

pub view CoalitionMap() {
  // This is a founder's name, so it follows them into a bloc and out again.
  var watched = ""
  live voter = if state.roster.find_where(person => person.name == @watched) is some(person) {
    state.current.seat_of(person)
  } else {
    0
  }

  live decisive = state.current.seats[@voter].power.decisive

  fn show_next() {
    square = @grid.next_decisive(@voter, @grid.square_of(trial.votes)) else return
    trial.cast(@grid.votes_at(square))
  }

  <div class="coalition-map">
    <p class="count">
      <select
        aria-label="Voter to follow"
        value={@voter}
        on.change={@watched = state.roster[state.current.seats[value].members[0]].name}
      >
        for at, seat in state.current.seats key at { <option value={at}>{seat.name}</option> }
      </select>
      <span>
        "is decisive in "
        <strong>{@decisive.with_commas()}</strong>
        " of {state.current.coalition_count().with_commas()} coalitions."
      </span>
    </p>
    <Squares voter={@voter}/>
    <div class="row">
      <ul class="key">
        <li><span class="swatch lost"></span>"Fails"</li>
        <li><span class="swatch won"></span>"Passes"</li>
        <li><span class="swatch decisive"></span>"Decisive"</li>
      </ul>
      <button class="small end" disabled={@decisive == 0} on.click={show_next()}>
        "Show me one"
      </button>
    </div>
    <small class="muted">
      "Each square is one coalition, with more weight in favor toward the top right. Press one to try it."
    </small>
  </div>
}

// The vote buttons reach the same coalitions from the keyboard.
view Squares(voter: Size) {
  live tried = @grid.square_of(trial.votes)
  live width = @grid.width()
  live height = @grid.height()

  fn try_square(event: PointerEvent) {
    column = (event.x / event.width * F64(@width)).floor().to_int_clamped(0, @width - 1)
    row = (event.y / event.height * F64(@height)).floor().to_int_clamped(0, @height - 1)
    trial.cast(@grid.votes_at(Square { column, row }))
  }

  <div class="squares" style.--columns={@width} style.--rows={@height}>
    <svg
      viewBox="0 0 {@width} {@height}"
      preserveAspectRatio="none"
      role="presentation"
      on.click={try_square(event)}
    >
      <path class="won" d={@grid.outline(voter, :won)}/>
      <path class="decisive" d={@grid.outline(voter, :decisive)}/>
    </svg>
    <span
      class="tried"
      style.left="{(F64(@tried.column) + 0.5) * 100.0 / F64(@width)}%"
      style.top="{(F64(@tried.row) + 0.5) * 100.0 / F64(@height)}%"
    ></span>
  </div>
}
