// Says whether some rules meet the requirements, and where they first don't.
import icons { Icon }
import ../rules/charter { Rules }
import ../rules/verdict { judge }
import ../state
import ../wording

// Only the rules that are set can be shown in the main picture.
pub view VerdictOn(rules: Rules, can_show: Bool = false) {
  live found = judge(state.line_ups, rules, state.required)

  <div class="judgment" class.failing={@found.failing > 0}>
    <p class="finding">
      <Icon name={if @found.failing > 0 { icons.circle_x } else { icons.circle_check }}/>
      {wording.verdict(@found)}
    </p>
    for breach in @found.breaches key breach.requirement {
      line = wording.breach(breach, state.required.limit)
      <div class="breach">
        <p>{line}</p>
        if can_show {
          <button class="small" aria-description={line} on.click={show(breach.together)}>
            "Show me"
          </button>
        }
      </div>
    }
  </div>
}

fn show(together: [Text]) {
  state.set_line_up(together)
  Window.focus("picture")
  Window.scroll_to("picture")
}
