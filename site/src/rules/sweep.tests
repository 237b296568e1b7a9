import ./assembly
import ./charter { Rules }
import ./model { Group }
import ./share

test "each stop has the independent model's figures for its majority" (seed: u64) {
  set_time_limit(120s)
  group = model.draw_group(seed, 1 + Int(seed % 9))
  of = assembly.convene(group.people, group.rules, group.together)
  for stop in over_majorities(of.game.voters, of.total_weight, of.game.heads_needed) {
    for voter in Group {
      ..group,
      rules: Rules { ..group.rules, majority: stop.majority },
    }.standings() {
      found = stop.powers[of.seat_of(voter.members[0])]
      expect (found.decisive, share.text(found.index), found.blocks_alone, found.never_matters)
        == (voter.decisive, voter.power, voter.blocks_alone, voter.never_matters)
    }
  }
}
