// What the founders should be told about an assembly.
import ./assembly { Assembly, Seat }

pub fn blockers(of: Assembly) -> List<Seat> {
  claim every seat in of.seats { result.has(seat) == seat.power.blocks_alone }
  claim every seat in result { of.seats.has(seat) }

  of.seats.filter(seat => seat.power.blocks_alone)
}

pub fn powerless(of: Assembly) -> List<Seat> {
  claim every seat in of.seats { result.has(seat) == seat.power.never_matters }
  claim every seat in result { of.seats.has(seat) }

  of.seats.filter(seat => seat.power.never_matters)
}

// Only one voter can pass proposals alone, since that takes more than half of the weight.
pub fn ruler(of: Assembly) -> Seat? { of.seats.first_where(seat => seat.power.passes_alone) }

const one_point = 100

// The voter whose power is furthest from their weight, unless everyone is within a point.
pub fn furthest_from_weight(of: Assembly) -> Seat? {
  furthest = try of.seats.max_by(gap)
  if gap(furthest) >= one_point { furthest } else { none }
}

fn gap(seat: Seat) -> Int { (seat.power.index - seat.weight).abs() }

// A bloc that a head count lifts above a heavier voter, and that voter. It's the only way in which
// less weight can have more power, so the page points it out.
pub fn lifted_by_heads(of: Assembly) -> (Seat, Seat)? {
  for heavier in of.seats {
    for lighter in of.seats {
      if lighter.weight < heavier.weight and lighter.power.index > heavier.power.index {
        return (lighter, heavier)
      }
    }
  }

  none
}
