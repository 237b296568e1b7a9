// Tries the same voters under every majority.
import ./banzhaf
import ./charter { Majority, majorities }
import ./game { Game, Heads, Voter, Weight, max_voters }
import ./power { Power }

pub data Stop { majority: Majority, powers: List<Power> }

pub fn over_majorities(voters: [Voter], total_weight: Weight, heads_needed: Heads) -> List<Stop> {
  require voters.size <= max_voters, total_weight > 0
  claim never panics except ["deep recursion"]
  claim terminates
  claim result.map(stop => stop.majority) == majorities

  // Each stop has the voters' true power under its majority, in the order that they were given.
  claim every stop in result { is_true_of(stop, voters, total_weight, heads_needed) }

  var stops = List<Stop>()
  for majority in majorities {
    weight_needed = majority.weight_needed(total_weight)
    powers = power.measure(Game { voters: voters.list(), weight_needed, heads_needed })
    stops.push(Stop { majority, powers })
  }

  stops
}

pub spec fn is_true_of(
  stop: Stop,
  voters: [Voter],
  total_weight: Weight,
  heads_needed: Heads,
) -> Bool {
  require voters.size <= max_voters, total_weight > 0

  weight_needed = stop.majority.weight_needed(total_weight)
  game = Game { voters: voters.list(), weight_needed, heads_needed }
  stop.powers.size == voters.size
    and every voter, each in stop.powers { power.describes(each, game, voter) }
}

pub fn Stop.has_veto(self) -> Bool { @powers.any(it => it.blocks_alone) }

pub fn Stop.wastes_a_vote(self) -> Bool { @powers.any(it => it.never_matters) }

fn Stop.is_clear(self) -> Bool {
  claim result == is_fair(self)

  not @has_veto() and not @wastes_a_vote()
}

pub spec fn is_fair(stop: Stop) -> Bool {
  every each in stop.powers { not each.blocks_alone and not each.never_matters }
}

pub spec fn covers(stretches: [(Majority, Majority)], majority: Majority) -> Bool {
  any stretch in stretches {
    stretch.0.strictness() <= majority.strictness() <= stretch.1.strictness()
  }
}

// The first and last majority of each stretch in which nobody has a veto and every vote matters.
pub fn clear_stretches(stops: [Stop]) -> List<(Majority, Majority)> {
  spec is_in_order = charter.are_ascending(stops.map(stop => stop.majority))

  // A majority is advised just when it gives nobody a veto and wastes no vote.
  claim if is_in_order {
    every stop in stops { covers(result, stop.majority) == is_fair(stop) }
  }

  claim if is_in_order {
    every (first, last) in result { first.strictness() <= last.strictness() }
  }

  stretches_of(stops, stops.map(stop => stop.is_clear()))
}

// Whether this voter has more power than a heavier one. The chart draws the exact counts.
pub spec fn is_lifted(stop: Stop, voters: [Voter], voter: Size) -> Bool {
  require voter < voters.size == stop.powers.size

  not every at, other in voters {
    other.weight <= voters[voter].weight or stop.powers[at].decisive >= stop.powers[voter].decisive
  }
}

// The stretches in which this voter has more power than a heavier one.
pub fn lifted_stretches(stops: [Stop], voters: [Voter], voter: Size) -> List<(Majority, Majority)> {
  require voter < voters.size, every stop in stops { stop.powers.size == voters.size }
  spec is_in_order = charter.are_ascending(stops.map(stop => stop.majority))

  // No column with more power for less weight goes unexplained, and no other is named.
  claim if is_in_order {
    every stop in stops {
      covers(result, stop.majority) == is_lifted(stop, voters, voter)
    }
  }

  claim result.is_empty() == every stop in stops { not is_lifted(stop, voters, voter) }

  stretches_of(stops, stops.map(stop => stop.lifts(voters, voter)))
}

fn Stop.lifts(self, voters: [Voter], voter: Size) -> Bool {
  require voter < voters.size == @powers.size

  any at, other in @powers {
    voters[voter].weight < voters[at].weight and @powers[voter].decisive > other.decisive
  }
}

// The reason that the chart's note gives is true: only a bloc is ever lifted, and by a head count.
pub proof fn only_heads_lift(
  stop: Stop,
  voters: [Voter],
  total_weight: Weight,
  heads_needed: Heads,
  voter: Size,
) {
  require voter < voters.size <= max_voters, total_weight > 0
  require is_true_of(stop, voters, total_weight, heads_needed), is_lifted(stop, voters, voter)
  claim heads_needed > 0
  claim any other in voters {
    other.weight > voters[voter].weight and other.heads < voters[voter].heads
  }

  weight_needed = stop.majority.weight_needed(total_weight)
  game = Game { voters: voters.list(), weight_needed, heads_needed }
  prove every at, other in voters {
    if other.weight > voters[voter].weight
        and (heads_needed == 0 or other.heads >= voters[voter].heads) {
      stop.powers[at].decisive >= stop.powers[voter].decisive
    }
  } by {
    banzhaf.more_is_never_less(game, at, voter)
  }
}

// The first and last majority of each run of stops that are wanted.
fn stretches_of(stops: [Stop], is_wanted: [Bool]) -> List<(Majority, Majority)> {
  require is_wanted.size == stops.size
  spec is_in_order = charter.are_ascending(stops.map(stop => stop.majority))
  claim if is_in_order {
    every at, stop in stops { covers(result, stop.majority) == is_wanted[at] }
  }

  claim if is_in_order {
    every (first, last) in result { first.strictness() <= last.strictness() }
  }

  claim result.is_empty() == not is_wanted.has(true)

  var stretches = List<(Majority, Majority)>(), start = 0
  for at, stop in stops {
    invariant 0 <= start <= at
    invariant start == at or (at < stops.size and every open in start..=at { is_wanted[open] })
    invariant stretches.is_empty() == every done in 0..start { not is_wanted[done] }
    invariant if is_in_order {
      every done, each in stops {
        covers(stretches, each.majority) == (done < start and is_wanted[done])
      }
    }

    if not is_wanted[at] {
      start = at + 1
    } else if at + 1 == stops.size or not is_wanted[at + 1] {
      stretches.push((stops[start].majority, stop.majority))
      start = at + 1
    }
  }

  stretches
}
