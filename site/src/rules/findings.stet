// What the founders should be told about an assembly.
import ./assembly { Assembly, Seat }
import ./power { is_sidelined }

pub fn blockers(of: Assembly) -> List<Seat> {
  claim every seat in of.seats { result.has(seat) == seat.power.blocks_alone }
  claim every seat in result { of.seats.has(seat) }

  of.seats.filter(seat => seat.power.blocks_alone)
}

pub fn powerless(of: Assembly) -> List<Seat> {
  claim every seat in of.seats { result.has(seat) == seat.power.never_matters }
  claim every seat in result { of.seats.has(seat) }

  of.seats.filter(seat => seat.power.never_matters)
}

// The voter who can pass any proposal alone, if there is one.
pub fn ruler(of: Assembly) -> Seat? {
  claim (result is none) == every seat in of.seats { not seat.power.passes_alone }

  // There's never a second one. The page says that a ruler can "also" pass proposals, so they have
  // to be the one who's named as blocking them.
  claim if result is some(found) {
    any at, seat in of.seats { identical(seat, found) and rules_alone(of, at) }
  }

  at = try of.seats.find_where(seat => seat.power.passes_alone)
  prove every other in 0..of.seats.size {
    if other != at { is_sidelined(of.seats[other].power) }
  } by {
    power.one_ruler(of.game, of.seats[at].power, at, of.seats[other].power, other)
  }

  proof power.one_ruler(of.game, of.seats[at].power, at, of.seats[at].power, at)
  of.seats[at]
}

pub spec fn rules_alone(of: Assembly, voter: Int) -> Bool {
  every at, seat in of.seats {
    if at == voter {
      seat.power.passes_alone and seat.power.blocks_alone
    } else {
      is_sidelined(seat.power)
    }
  }
}

const one_point = 100

// The voter whose power is furthest from their weight, unless everyone is within a point.
pub fn furthest_from_weight(of: Assembly) -> Seat? {
  claim (result is none) == every seat in of.seats { -100 < seat.power.index - seat.weight < 100 }
  claim if result is some(found) {
    of.seats.has(found) and every seat in of.seats {
      (seat.power.index - seat.weight).abs() <= (found.power.index - found.weight).abs()
    }
  }

  furthest = try of.seats.max_by(gap)
  if gap(furthest) >= one_point { furthest } else { none }
}

fn gap(seat: Seat) -> Int { (seat.power.index - seat.weight).abs() }

// A bloc that a head count lifts above a heavier voter, and that voter, as places among the seats.
pub data Lift { bloc: Size, heavier: Size }

// Whether the first voter has less weight than the second but more power, either exactly or as the
// page shows them.
pub spec fn has_more_for_less(of: Assembly, first: Int, second: Int) -> Bool {
  require 0 <= first < of.seats.size, 0 <= second < of.seats.size

  (own, other) = (of.seats[first], of.seats[second])
  (of.game.voters[first].weight < of.game.voters[second].weight or own.weight < other.weight)
    and (own.power.decisive > other.power.decisive or own.power.index > other.power.index)
}

// A head count is the only way in which less weight can have more power, so the page points out
// each bloc that it lifts.
pub fn lifted_by_heads(of: Assembly) -> List<Lift> {
  // Nobody who has more power for less weight goes unexplained, and nobody is explained twice.
  claim every first in 0..of.seats.size {
    result.count(lift => lift.bloc == first)
      == Int(any second in 0..of.seats.size { has_more_for_less(of, first, second) })
  }

  // What the note says is true, and so is the reason that it gives.
  claim every lift in result { is_explained(of, lift) }

  var lifts = List<Lift>()
  for bloc in 0..of.seats.size {
    invariant every lift in lifts { lift.bloc < bloc and is_explained(of, lift) }
    invariant every first in 0..bloc {
      lifts.count(lift => lift.bloc == first)
        == Int(any second in 0..of.seats.size { has_more_for_less(of, first, second) })
    }

    if heaviest_outranked(of, bloc) is some(heavier) { lifts.push(Lift { bloc, heavier }) }
  }

  lifts
}

pub spec fn is_explained(of: Assembly, lift: Lift) -> Bool {
  lift.bloc < of.seats.size
    and lift.heavier < of.seats.size
    and of.game.voters[lift.bloc].weight < of.game.voters[lift.heavier].weight
    and of.seats[lift.bloc].power.decisive > of.seats[lift.heavier].power.decisive
    and of.game.heads_needed > 0
    and of.seats[lift.bloc].members.size > of.seats[lift.heavier].members.size >= 1
}

// This compares the exact figures, since two weights that differ can be shown as the same.
fn heaviest_outranked(of: Assembly, voter: Size) -> Size? {
  require voter < of.seats.size
  claim (result is none)
    == every other in 0..of.seats.size { not has_more_for_less(of, voter, other) }
  claim if result is some(heavier) { is_explained(of, Lift { bloc: voter, heavier }) }

  for other, seat in of.seats {
    if of.game.voters[voter].weight < of.game.voters[other].weight
        and of.seats[voter].power.decisive > seat.power.decisive {
      return other
    }
  }

  none
}
