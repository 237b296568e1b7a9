// The title, the links to each part of the page, and the buttons for the plan as a whole.
import icons { Icon }
import widgets/dialog
import ../sharing
import ../state

pub view Masthead() {
  action start_over() {
    skip if running

    detail = "The example will replace your founders, rules, requirements and saved charters."
    if await dialog.confirm(
      "Start over?",
      detail: detail,
      accept: "Use the example",
      is_destructive: true,
    ) {
      state.start_over()
    }
  }

  <header>
    <hgroup>
      <h1>"Votes and " <em>"Real Power"</em></h1>
      <p>
        "A share of the votes isn’t a share of the say. Draft your community’s voting rules, and see who could really change a result."
      </p>
    </hgroup>
    <div class="row">
      <button class="ghost" on.click={start_over()}>
        <Icon name={icons.rotate_ccw}/>"Start over"
      </button>
      <button on.click={sharing.copy_link()}><Icon name={icons.link}/>"Copy link"</button>
    </div>
    <nav aria-label="On this page">
      <a class="narrow-only" href="#rules">"Change the rules"</a>
      <a href="#coalitions">"Try a vote"</a>
      <a href="#majorities">"Every majority"</a>
      <a href="#fair-rules">"Fair rules"</a>
      <a href="#charters">"Charters and blocs"</a>
      <a href="#founders">"Put in your own group"</a>
    </nav>
  </header>
}
