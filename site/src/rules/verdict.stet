// Whether some rules meet the requirements in every line-up, and if not, who's at fault.
import ./assembly { Assembly, Seat }
import ./charter { Rules }
import ./line_ups { LineUps }
import ./requirements { Requirement, Requirements }

// The first line-up that breaks a requirement. The seats are in the main picture's order.
pub data Breach { requirement: Requirement, together: List<Text>, at_fault: List<Seat> }

// The rules fail in `failing` of the `tried` line-ups.
pub data Verdict { tried: Size, failing: Int, breaches: List<Breach> }

pub fn judge(line_ups: LineUps, rules: Rules, required: Requirements) -> Verdict {
  weighed = line_ups.weigh(rules.blend)
  broken = List.filled_by(line_ups.all.size, at => required.broken_in(weighed.game(at, rules)))
  var breaches = List<Breach>()
  for requirement in Requirement.all {
    first = broken.find_where(found => found.has(requirement)) else continue
    together = line_ups.all[first].together
    of = assembly.convene(line_ups.roster, rules, together)
    breaches.push(Breach { requirement, together, at_fault: at_fault(of, required, requirement) })
  }

  Verdict { tried: broken.size, failing: broken.count(found => not found.is_empty()), breaches }
}

fn at_fault(of: Assembly, required: Requirements, requirement: Requirement) -> List<Seat> {
  all_decisive = of.seats.sum(seat => seat.power.decisive)
  of.seats.filter(seat => required.forbids(requirement, seat.power, all_decisive))
}
