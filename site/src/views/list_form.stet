// The dialog that replaces the whole roster with a typed or pasted list.
import widgets/dialog { AlertDialog }
import ../rules/roster_text
import ../state

pub view ListForm(on.close) {
  var text = roster_text.write(state.roster)
  var problem: Text? = none

  // Undo or another tab can change the founders while this is open.
  var known = state.roster

  fn submit() {
    listing = roster_text.parse(@text) catch mistake {
      @problem = mistake.message
      return
    }

    if state.roster != @known {
      @known = state.roster
      @problem =
        "The founders were changed while this was open. Press again to replace them anyway."
      return
    }

    state.use_list(listing)
    on.close()
  }

  <AlertDialog aria-label="Your group" on.close={on.close()}>
    <form on.submit={submit()}>
      <h2>"Your group"</h2>
      <label>
        "One founder to a line"
        <textarea
          autofocus
          spellcheck="false"
          aria-label="Founders, one to a line"
          value={edit @text}
          on.input={@problem = none}
        ></textarea>
        <small>
          "Name, employer, hours, dollars. Only the name is needed. You can paste those columns from a spreadsheet."
        </small>
      </label>
      if @problem is some(problem) { <p class="alert danger" role="alert">{problem}</p> }
      <footer>
        <button type="button" on.click={on.close()}>"Cancel"</button>
        <button class="primary">"Use this list"</button>
      </footer>
    </form>
  </AlertDialog>
}
