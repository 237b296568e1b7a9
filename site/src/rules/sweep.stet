// Tries the same voters under every majority.
import ./charter { Majority, majorities }
import ./game { Game, Heads, Voter, Weight }
import ./power { Power }

pub data Stop { majority: Majority, powers: List<Power> }

// The voters come heaviest first, as in an assembly.
pub fn over_majorities(voters: [Voter], total_weight: Weight, heads_needed: Heads) -> List<Stop> {
  // The count settles the last voter first, and can stop far sooner if that's the heaviest.
  lightest_first = voters.reversed()
  majorities.map(majority => {
    weight_needed = majority.weight_needed(total_weight)
    game = Game { voters: copy lightest_first, weight_needed, heads_needed }
    Stop { majority, powers: power.measure(game).reversed() }
  })
}

pub fn Stop.has_veto(self) -> Bool { @powers.any(it => it.blocks_alone) }

pub fn Stop.wastes_a_vote(self) -> Bool { @powers.any(it => it.never_matters) }

fn Stop.is_clear(self) -> Bool { not @has_veto() and not @wastes_a_vote() }

// The first and last majority of each stretch in which nobody has a veto and every vote matters.
pub fn clear_stretches(stops: [Stop]) -> List<(Majority, Majority)> {
  runs = stops.chunks_by(stop => stop.is_clear()).filter(run => run[0].is_clear())
  runs.map(run => (run[0].majority, run[run.size - 1].majority))
}
