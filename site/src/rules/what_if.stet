// What a charter does if one employer's people vote separately, and if they vote as a bloc.
import ./assembly { Assembly }
import ./charter { Rules }
import ./founders { Roster }
import ./share { Share }

// An assembly, and how much of its weight and its power is the employer's.
pub data Outcome { assembly: Assembly, weight: Share, power: Share }

pub data Comparison { apart: Outcome, together: Outcome }

// Everyone else votes for themselves, so the difference is all this employer's doing.
pub fn compare(roster: Roster, rules: Rules, employer: Str) -> Comparison {
  Comparison {
    apart: outcome(assembly.convene(roster, rules, []), employer),
    together: outcome(assembly.convene(roster, rules, [employer]), employer),
  }
}

// The exact figures are added up before they're rounded.
fn outcome(take of: Assembly, employer: Str) -> Outcome {
  var weight = 0, decisive = 0
  for at, seat in of.seats {
    if not founders.is_same_name(seat.employer, employer) { continue }
    weight += of.game.voters[at].weight
    decisive += seat.power.decisive
  }

  Outcome {
    weight: share.of(weight, of.total_weight),
    power: share.of(decisive, of.seats.sum(seat => seat.power.decisive)),
    assembly: of,
  }
}
