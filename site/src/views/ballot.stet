// One vote to try by hand, which shows what it means to be decisive.
import icons { Icon }
import ../rules/assembly { Seat }
import ../rules/share
import ../state
import ../trial
import ../wording

pub view Ballot() {
  live game = state.current.game
  live tally = @game.tally(trial.votes)
  live has_weight = @tally.weight >= @game.weight_needed
  live has_heads = @tally.heads >= @game.heads_needed
  live total = state.current.total_weight
  live in_favor = share.of(@tally.weight, @total)
  live amount = if state.rules.whole_votes {
    "{@tally.weight} of {@total} votes"
  } else {
    "{wording.in_favor(state.rules.majority, @tally.weight, @total)} of the weight"
  }

  <div class="ballot">
    <p class="result" class.lost={not @game.passes(trial.votes)} role="status">
      {result_of_vote(@has_weight, @has_heads)}
    </p>
    <Meter
      label="{@amount} in favor"
      need="needs {wording.majority(state.rules.majority)}"
      filled={share.percent(@in_favor)}
      line={share.percent(share.of(@game.weight_needed, @total))}
      is_met={@has_weight}
    />
    if @game.heads_needed > 0 {
      <Meter
        label="{wording.people(@tally.heads)} in favor"
        need="needs {@game.heads_needed}"
        filled={share.percent(share.of(@tally.heads, state.roster.size))}
        line={share.percent(share.of(@game.heads_needed, state.roster.size))}
        is_met={@has_heads}
      />
    }
    <div class="voters">
      for at, seat in state.current.seats key seat.members[0] {
        <VoteButton
          seat={seat}
          votes={if state.rules.whole_votes { @game.voters[at].weight } else { none }}
          is_for={trial.votes[at]}
          can_tip={@game.hangs_on(trial.votes, at)}
          on.click={trial.switch_sides(at)}
        />
      }
    </div>
    <div class="row">
      <button class="small" on.click={trial.cast(trial.votes.map(_ => true))}>
        "All in favor"
      </button>
      <button class="small" on.click={trial.cast(trial.votes.map(_ => false))}>
        "All against"
      </button>
    </div>
  </div>
}

table result_of_vote(has_weight: Bool, has_heads: Bool) -> Str {
  true  | true  => "The proposal passes."
  true  | false => "It fails: too few people."
  false | true  => "It fails: too little weight."
  false | false => "It fails on both counts."
}

// `filled` and `line` are percentages of the meter's width.
view Meter(label: Str, need: Str, filled: F64, line: F64, is_met: Bool) {
  <div class="meter" class.met={is_met}>
    <p><strong>{label}</strong><span class="muted">{need}</span></p>
    <div class="track">
      <span class="fill" style.width="{filled}%"></span>
      <span class="line" style.left="{line}%"></span>
    </div>
  </div>
}

// `votes` is none unless the rules use whole votes.
view VoteButton(seat: Seat, votes: Int?, is_for: Bool, can_tip: Bool, on.click) {
  <button
    class="vote tone-{state.tone_of(seat.employer)}"
    class.tips={can_tip}
    aria-pressed={is_for}
    on.click={on.click()}
  >
    <Icon name={if is_for { icons.check } else { icons.x }}/>
    <span class="name">{seat.name}</span>
    <small>
      if not can_tip {
        if votes is some(count) {
          {count.with_noun("vote", "votes")}
        } else {
          {share.text(seat.weight)}
        }
      } else if is_for {
        "decisive"
      } else {
        "could pass it"
      }
    </small>
  </button>
}
