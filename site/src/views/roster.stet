// The table of founders: what each has contributed, and the weight and power that come of it.
import fields
import icons { Icon }
import extra/data_table { column }
import ../rules/founders { Founder }
import ../rules/game { max_voters }
import ../rules/share { Share }
import ../rules/weights
import ../state
import ./founder_form { FounderForm }
import ./list_form { ListForm }

// A bloc's members have no count or power of their own, and nobody has votes unless they're in use.
data Line {
  name: Text,
  employer: Text,
  hours: Int,
  dollars: Int,
  votes: Int?,
  weight: Share,
  decisive: Int?,
  power: Share?,
}

Line is fields.Fields

type Editing = newcomer | founder(Founder) | everyone

live lines = {
  own = weights.of(state.roster, state.rules.weighting())
  List.filled_by(own.size, at => {
    (person, seat) = (state.roster[at], state.current.seats[state.current.seat_of(at)])
    Line {
      name: person.name,
      employer: person.employer,
      hours: person.hours,
      dollars: person.dollars,
      votes: if state.rules.whole_votes { own[at] } else { none },
      weight: share.of(own[at], state.current.total_weight),
      decisive: if seat.is_bloc() { none } else { seat.power.decisive },
      power: if seat.is_bloc() { none } else { seat.power.index },
    }
  })
}

pub view RosterTable() {
  var editing: Editing? = none
  live columns = [
    column("name", "Name", cell_class: "wrap"),
    column("employer", "Employer", cell_class: "wrap"),
    column("hours", "Hours", cell_class: "wide-only"),
    column("dollars", "Money", cell_class: "wide-only"),
    column("votes", "Votes"),
    column("weight", "Weight"),
    column("decisive", "Decisive in", cell_class: "wide-only"),
    column("power", "Power"),
    data_table.actions_column("Edit or remove", width: 96),
  ].filter(it => it.field != "votes" or state.rules.whole_votes)
  live table = data_table.table(@lines, line => line.name, @columns)
  live is_full = state.roster.size == max_voters

  fn edit_founder(name: Str) {
    @editing = :founder(state.roster.first_where(person => person.name == name) else return)
  }

  <section id="founders" class="panel" class.has-votes={state.rules.whole_votes}>
    <header>
      <hgroup>
        <h2>"The founders"</h2>
        <p>
          "Change anyone, or put in your own group of up to {max_voters}. It all stays in this browser."
        </p>
      </hgroup>
      <div class="row">
        <button disabled={@is_full} on.click={@editing = :newcomer}>
          <Icon name={icons.user_plus}/>"Add a founder"
        </button>
        <button on.click={@editing = :everyone}>
          <Icon name={icons.clipboard_list}/>"Type or paste a list"
        </button>
        if @is_full { <small class="muted">"The group is full."</small> }
      </div>
    </header>
    <data_table.Table table={@table} label="Founders" class="in-pane">
      view cell(line, field) {
        if field == "actions" {
          <RowButtons name={line.name} on.edit={edit_founder(line.name)}/>
        } else {
          <Cell line={line} field={field}/>
        }
      }
    </data_table.Table>
    match @editing {
      some(:newcomer) => <FounderForm original={none} on.close={@editing = none}/>
      some(:founder(person)) => <FounderForm original={person} on.close={@editing = none}/>
      some(:everyone) => <ListForm on.close={@editing = none}/>
      none => {}
    }
  </section>
}

view Cell(line: Line, field: Str) {
  match field {
    "name" => <strong>{line.name}</strong>
    "employer" => <span class="employer tone-{state.tone_of(line.employer)}">
      <span class="swatch"></span>
      if founders.is_employer(line.employer) {
        {line.employer}
      } else {
        <span class="muted">{founders.independent}</span>
      }
    </span>
    "hours" => "{line.hours.with_commas()}"
    "dollars" => "${line.dollars.with_commas()}"
    "votes" => if line.votes is some(votes) { "{votes}" }
    "weight" => "{share.text(line.weight)}"
    "decisive" => if line.decisive is some(count) { {count.with_commas()} } else { "–" }
    else => if line.power is some(power) {
      {share.text(power)}
    } else {
      <span class="muted">"in a bloc"</span>
    }
  }
}

view RowButtons(name: Str, on.edit) {
  <span class="row-buttons">
    <button class="icon ghost small" aria-label="Edit {name}" on.click={on.edit()}>
      <Icon name={icons.pencil}/>
    </button>
    <button
      class="icon ghost small"
      aria-label="Remove {name}"
      disabled={state.roster.size == 1}
      on.click={state.remove_founder(name)}
    >
      <Icon name={icons.trash}/>
    </button>
  </span>
}
