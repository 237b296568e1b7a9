import ./assembly
import ./charter { Rules }
import ./model { Group }
import ./share

test "each stop has the independent model's figures for its majority" (seed: u64) {
  set_time_limit(120s)
  group = model.draw_group(seed, 1 + Int(seed % 9)).with_whole_votes(each(false, true))
  of = assembly.convene(group.people, group.rules, group.together)
  for stop in over_majorities(of.game.voters, of.total_weight, of.game.heads_needed) {
    for voter in Group {
      ..group,
      rules: Rules { ..group.rules, majority: stop.majority },
    }.standings() {
      found = stop.powers[of.seat_of(voter.members[0])]
      expect (found.decisive, share.text(found.index), found.blocks_alone, found.never_matters)
        == (voter.decisive, voter.power, voter.blocks_alone, voter.never_matters)
    }
  }
}

// A stop for each letter: `v` has a veto, `w` wastes a vote, and `.` is clear.
fn stretches_in(pattern: Str) -> List<(Size, Size)> {
  stops = List.filled_by(pattern.size, at => Stop {
    majority: majorities[at],
    powers: [
      Power {
        decisive: 0,
        index: 0,
        blocks_alone: pattern[at] == 'v',
        passes_alone: false,
        never_matters: pattern[at] == 'w',
      },
    ],
  })

  clear_stretches(stops).map(((first, last)) => (first.position(), last.position()))
}

test "each stretch is as long as it can be, and a veto or a wasted vote ends it" {
  expect stretches_in("").is_empty() and stretches_in("vw").is_empty()
  expect stretches_in("...") == [(0, 2)]
  expect stretches_in("..v.w...vv..") == [(0, 1), (3, 3), (5, 7), (10, 11)]
}
