// Every setting of the "votes together" switches, and who the voters are in each.
import ./assembly
import ./blocs
import ./charter { Blend, Rules }
import ./founders { Roster }
import ./game { Game, Voter, Weight }
import ./weights

// `together` names the employers that are switched on, and `groups` has each voter's members.
pub data LineUp { together: List<Text>, groups: List<List<Size>> }

// Comparing employers is slow, so it's done once for a roster, and not again for each set of rules.
pub type LineUps { pub readonly roster: Roster, pub readonly all: List<LineUp> }

// Fewer blocs come first, and then the switches' order.
pub fn LineUps.new(roster: Roster) -> LineUps {
  settings = choices_from(founders.shared_employers(roster)).sorted_by(together => together.size)
  LineUps {
    roster,
    all: settings.map(together => LineUp { together, groups: blocs.form(roster, together) }),
  }
}

// Every choice of these employers. Those that have an earlier one come before those that don't.
fn choices_from(employers: [Text]) -> List<List<Text>> {
  var choices: List<List<Text>> = [[]]
  for employer in reverse employers { choices = choices.map(later => [employer] + later) + choices }

  choices
}

// Each line-up's voters under one blend, which any majority and head count can be tried on.
pub type Weighed { people: Size, total_weight: Weight, voters: List<List<Voter>> }

pub fn LineUps.weigh(self, blend: Blend) -> Weighed {
  own_weights = weights.of(@roster, blend)
  Weighed {
    people: @roster.size,
    total_weight: own_weights.sum(),
    voters: @all.map(line_up => {
      assembly.as_voters(assembly.heaviest_first(line_up.groups, own_weights), own_weights)
    }),
  }
}

// The rules have to have the blend that was weighed.
pub fn Weighed.game(self, line_up: Size, rules: Rules) -> Game {
  Game {
    voters: @voters[line_up],
    weight_needed: rules.majority.weight_needed(@total_weight),
    heads_needed: rules.heads_needed(@people),
  }
}
