// Every setting of the "votes together" switches, and who the voters are in each.
import unicode { name_key }
import ./assembly
import ./blocs { are_joined, formed }
import ./charter { Rules, Weighting }
import ./founders { Founder, Roster }
import ./game { Game, Voter, Weight }
import ./requirements { Requirements, are_met }
import ./weights

// `together` names the employers that are switched on, and `groups` has each voter's members.
pub data LineUp { together: List<Text>, groups: List<List<Size>> }

// Comparing employers is slow, so it's done once for a roster, and not again for each set of rules.
pub type LineUps { pub readonly roster: Roster, pub readonly all: List<LineUp> }
  claim every line_up in @all {
    line_up.groups == formed(@roster, line_up.together, @roster.size)
  }
  // However the switches are set, one of the line-ups has just those voters.
  claim every together: List<Text> {
    any line_up in @all { line_up.groups == formed(@roster, together, @roster.size) }
  }

// Fewer blocs come first, and then the switches' order.
pub fn LineUps.new(roster: Roster) -> LineUps {
  claim result.roster == roster

  switches = founders.shared_employers(roster)
  settings = choices_from(switches).sorted_by(together => together.size)
  prove every together: List<Text> {
    any setting in settings {
      formed(roster, setting, roster.size) == formed(roster, together, roster.size)
    }
  } by {
    same_joins(roster, switches, together)
    blocs.only_joins_matter(roster, together, switched_on(switches, together), roster.size)
  }

  LineUps {
    roster,
    all: settings.map(together => LineUp { together, groups: blocs.form(roster, together) }),
  }
}

spec fn switched_on(employers: [Text], together: [Text]) -> List<Text> {
  employers.filter(employer => together.any(other => name_key(other) == name_key(employer)))
}

proof fn same_joins(people: [Founder], switches: [Text], together: [Text]) {
  require founders.covers_colleagues(switches, people)
  claim blocs.join_alike(people, together, switched_on(switches, together))
}

// Every choice of these employers. Those that have an earlier one come before those that don't.
fn choices_from(employers: [Text]) -> List<List<Text>> {
  claim every together: List<Text> { result.has(switched_on(employers, together)) }

  var choices: List<List<Text>> = [[]]
  for at, employer in reverse employers {
    invariant every together: List<Text> { choices.has(switched_on(employers[at..], together)) }

    choices = choices.map(later => [employer] + later) + choices
  }

  choices
}

// Each line-up's voters under one weighting, which any majority and head count can be tried on.
pub type Weighed { people: Size, total_weight: Weight, voters: List<List<Voter>> }

pub spec fn is_weighing(weighed: Weighed, of: LineUps, weighting: Weighting) -> Bool {
  weighed.people == of.roster.size
    and weighed.total_weight == weights.of(of.roster, weighting).sum()
    and weighed.voters.size == of.all.size
    and every at, line_up in of.all {
      weighed.voters[at] == assembly.voters_of(of.roster, weighting, line_up.together)
    }
}

pub fn LineUps.weigh(self, weighting: Weighting) -> Weighed {
  claim is_weighing(result, self, weighting)

  own_weights = weights.of(@roster, weighting)
  Weighed {
    people: @roster.size,
    total_weight: own_weights.sum(),
    voters: @all.map(line_up => {
      assembly.as_voters(assembly.heaviest_first(line_up.groups, own_weights), own_weights)
    }),
  }
}

// The rules have to have the weighting that was used.
pub fn Weighed.game(self, line_up: Size, rules: Rules) -> Game {
  Game {
    voters: @voters[line_up],
    weight_needed: rules.majority.weight_needed(@total_weight),
    heads_needed: rules.heads_needed(@people),
  }
}

pub spec fn game_at(of: LineUps, at: Int, rules: Rules) -> Game {
  require 0 <= at < of.all.size

  assembly.game_of(of.roster, rules, of.all[at].together)
}

pub proof fn games_are_true(weighed: Weighed, of: LineUps, rules: Rules) {
  require is_weighing(weighed, of, rules.weighting())
  claim every at in 0..of.all.size { weighed.game(at, rules) == game_at(of, at, rules) }
}

// Whether the rules meet the requirements for these founders, however the switches are set.
pub spec fn always_meet(roster: Roster, rules: Rules, required: Requirements) -> Bool {
  every together: List<Text> { are_met(required, assembly.game_of(roster, rules, together)) }
}

pub proof fn line_ups_decide(of: LineUps, rules: Rules, required: Requirements) {
  claim always_meet(of.roster, rules, required)
    == every at in 0..of.all.size { are_met(required, game_at(of, at, rules)) }
}
