// The dialog that adds a founder or changes one.
import text_search
import widgets/combobox { Combobox }
import widgets/dialog { AlertDialog }
import ../rules/founders { Dollars, Founder, Hours, Roster }
import ../state

// `original` is none for a newcomer.
pub view FounderForm(original: Founder?, on.close) {
  var name: Text = original?.name else ""
  var employer: Text = original?.employer else ""
  var hours: Hours? = original?.hours
  var dollars: Dollars? = original?.dollars
  var problem: Text? = none

  live title = if original is some(person) { "Edit {person.name}" } else { "New founder" }
  live suggestions =
    founders.employers(state.roster).filter(known => text_search.contains(known, @employer))

  fn submit() {
    entered = Founder {
      name: founders.tidy(@name),
      employer: founders.tidy(@employer),
      hours: @hours else 0,
      dollars: @dollars else 0,
    }

    people = founders.with_person(state.roster, entered, original) else {
      who = original?.name else panic("a newcomer replaces nobody")
      @problem = "{who} was changed or removed while this was open. Cancel, and look again."
      return
    }

    @problem = founders.problem_with(people)
    state.set_roster(Roster.of(people) else return, "Saved {entered.name}.")
    on.close()
  }

  <AlertDialog aria-label={@title} on.close={on.close()}>
    <form on.submit={submit()} on.input={@problem = none}>
      <h2>{@title}</h2>
      <label>"Name" <input autofocus autocomplete="off" value={edit @name}/></label>
      <label>
        "Employer"
        <Combobox
          aria-label="Employer"
          placeholder={founders.independent}
          text={@employer}
          options={@suggestions}
          on.input={@employer = value}
          on.pick={@employer = value}
        >
          view row(known) { {known} }
        </Combobox>
      </label>
      <label>
        "Hours of work"
        <input aria-label="Hours of work" inputmode="numeric" placeholder="0" value={edit @hours}/>
        <small>"A whole number, up to {founders.max_hours.with_commas()}."</small>
      </label>
      <label>
        "Dollars given"
        <input
          aria-label="Dollars given"
          inputmode="numeric"
          placeholder="0"
          value={edit @dollars}
        />
        <small>"A whole number, up to {founders.max_dollars.with_commas()}."</small>
      </label>
      if @problem is some(problem) { <p class="alert danger" role="alert">{problem}</p> }
      <footer>
        <button type="button" on.click={on.close()}>"Cancel"</button>
        <button class="primary">"Save founder"</button>
      </footer>
    </form>
  </AlertDialog>
}
