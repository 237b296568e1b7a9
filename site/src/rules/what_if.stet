// What a charter does if one employer's people vote separately, and if they vote as a bloc.
import unicode { name_key }
import ./assembly { Assembly, Seat }
import ./banzhaf { times_decisive }
import ./blocs
import ./charter { Rules }
import ./founders { Founder, Roster }
import ./game { Weight, max_voters }
import ./power
import ./share { Share }
import ./weights

part proofs/what_if

// An assembly, and how much of its weight and its power is the employer's.
pub data Outcome { assembly: Assembly, weight: Share, power: Share }

pub data Comparison { apart: Outcome, together: Outcome }

// Everyone else votes for themselves, so the difference is all this employer's doing.
pub fn compare(roster: Roster, rules: Rules, employer: Str) -> Comparison {
  claim never panics except ["deep recursion"]
  claim terminates
  claim result.apart.assembly == assembly.convene(roster, rules, [])
  claim result.together.assembly == assembly.convene(roster, rules, [employer])

  // Voting together changes the employer's power, and never its weight.
  spec own = weights.of(roster, rules.weighting())
  claim result.apart.weight
    == result.together.weight
    == share.rounded(staff_weights(roster, own, employer).sum(), own.sum())
  claim result.apart.power == staff_power(result.apart.assembly, roster, employer)
  claim result.together.power == staff_power(result.together.assembly, roster, employer)

  Comparison {
    apart: outcome(roster, rules, [], employer),
    together: outcome(roster, rules, [employer], employer),
  }
}

// The employer is blank if nobody has a colleague, and then the page doesn't show its totals.
pub spec fn is_staff(person: Founder, employer: Str) -> Bool {
  name_key(person.employer) == name_key(employer)
}

// Each person's own weight if they work for the employer, and otherwise 0.
pub spec fn staff_weights(roster: [Founder], own: [Weight], employer: Str) -> List<Int> {
  require own.size == roster.size

  range_list(0, roster.size)
    .map(at => if is_staff(roster[at], employer) { Int(own[at]) } else { 0 })
}

// Of all the times that a voter is decisive, the share in which it's one of the employer's.
pub spec fn staff_power(of: Assembly, roster: [Founder], employer: Str) -> Int {
  decisive = range_list(0, of.seats.size).sum(at => {
    if has_staff(of.seats[at], roster, employer) { times_decisive(of.game, at) } else { 0 }
  })

  share.rounded(decisive, power.all_times_decisive(of.game))
}

pub spec fn has_staff(seat: Seat, roster: [Founder], employer: Str) -> Bool {
  any member in seat.members { member < roster.size and is_staff(roster[member], employer) }
}

// The exact figures are added up before they're rounded.
fn outcome(roster: Roster, rules: Rules, together: [Text], employer: Str) -> Outcome {
  claim never panics except ["deep recursion"]
  claim result.assembly == assembly.convene(roster, rules, together)
  spec own = weights.of(roster, rules.weighting())
  claim result.weight == share.rounded(staff_weights(roster, own, employer).sum(), own.sum())
  claim result.power == staff_power(result.assembly, roster, employer)

  of = assembly.convene(roster, rules, together)
  spec amounts = staff_weights(roster, own, employer)
  var weight = 0, decisive = 0, all_decisive = 0
  for at, seat in of.seats {
    invariant weight == of.seats[..at].sum(done => blocs.total_of(done.members, amounts))
    invariant decisive == range_list(0, at).sum(done => {
      if has_staff(of.seats[done], roster, employer) { times_decisive(of.game, done) } else { 0 }
    })

    invariant 0 <= weight <= of.game.voters[..at].sum(voter => Int(voter.weight))
    invariant all_decisive == range_list(0, at).sum(done => times_decisive(of.game, done))
    invariant 0 <= decisive <= all_decisive <= at * (1 << max_voters)

    proof all_or_none_are_staff(seat, roster, own, together, employer)
    all_decisive += seat.power.decisive
    if not founders.is_same_name(seat.employer, employer) { continue }
    weight += of.game.voters[at].weight
    decisive += seat.power.decisive
  }

  proof blocs.adds_up(of.seats.map(seat => seat.members), amounts)
  prove weight == amounts.sum()
  Outcome {
    weight: share.of(weight, of.total_weight),
    power: share.of(decisive, all_decisive),
    assembly: of,
  }
}
