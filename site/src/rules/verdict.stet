// Whether some rules meet the requirements in every line-up, and if not, who's at fault.
import ./assembly { Assembly, Seat }
import ./charter { Rules }
import ./line_ups { LineUps, always_meet, game_at, games_are_true, line_ups_decide }
import ./requirements { Requirement, Requirements, are_met, breaks, is_broken }

// The first line-up that breaks a requirement. The seats are in the main picture's order.
pub data Breach { requirement: Requirement, together: List<Text>, at_fault: List<Seat> }

// The rules fail in `failing` of the `tried` line-ups.
pub data Verdict { tried: Size, failing: Int, breaches: List<Breach> }

pub spec fn is_ever_broken(
  requirement: Requirement,
  line_ups: LineUps,
  rules: Rules,
  required: Requirements,
) -> Bool {
  any at in 0..line_ups.all.size {
    is_broken(required, requirement, game_at(line_ups, at, rules))
  }
}

// It's about the first line-up that breaks its requirement.
pub spec fn is_first(
  breach: Breach,
  line_ups: LineUps,
  rules: Rules,
  required: Requirements,
) -> Bool {
  any at, line_up in line_ups.all {
    breach.together == line_up.together
      and is_broken(required, breach.requirement, game_at(line_ups, at, rules))
      and every earlier in 0..at {
        not is_broken(required, breach.requirement, game_at(line_ups, earlier, rules))
      }
  }
}

pub fn judge(line_ups: LineUps, rules: Rules, required: Requirements) -> Verdict {
  // Rules are said to meet the requirements just when no setting of the switches breaks one.
  claim (result.failing == 0) == always_meet(line_ups.roster, rules, required)
  claim result.tried == line_ups.all.size
  claim result.failing
    == range_list(0, result.tried).count(at => not are_met(required, game_at(line_ups, at, rules)))

  // Each requirement that's ever broken has one line, and no other has any.
  claim every requirement: Requirement {
    result.breaches.count(breach => breach.requirement == requirement)
      == Int(is_ever_broken(requirement, line_ups, rules, required))
  }

  claim every breach in result.breaches { is_first(breach, line_ups, rules, required) }

  weighed = line_ups.weigh(rules.weighting())

  // What's counted is each line-up's true vote, and the line-ups stand for every setting.
  proof games_are_true(weighed, line_ups, rules)
  proof line_ups_decide(line_ups, rules, required)
  broken = List.filled_by(line_ups.all.size, at => required.broken_in(weighed.game(at, rules)))
  prove every at, found in broken {
    found.is_empty() == are_met(required, game_at(line_ups, at, rules))
  }

  var breaches = List<Breach>()
  for at, requirement in Requirement.all {
    invariant every other: Requirement {
      breaches.count(breach => breach.requirement == other)
        == Int(Int(other) < at and is_ever_broken(other, line_ups, rules, required))
    }

    if first_breach(requirement, broken, line_ups, rules, required) is some(found) {
      breaches.push(found)
    }
  }

  Verdict { tried: broken.size, failing: broken.count(found => not found.is_empty()), breaches }
}

// `broken` has the requirements that each line-up breaks.
fn first_breach(
  requirement: Requirement,
  broken: [List<Requirement>],
  line_ups: LineUps,
  rules: Rules,
  required: Requirements,
) -> Breach? {
  proved require broken.size == line_ups.all.size
  proved require every at, found in broken {
    found.has(requirement) == is_broken(required, requirement, game_at(line_ups, at, rules))
  }

  claim (result is not none) == is_ever_broken(requirement, line_ups, rules, required)
  claim if result is some(found) {
    found.requirement == requirement and is_first(found, line_ups, rules, required)
  }

  claim if result is some(found) {
    found.at_fault
      == at_fault(assembly.convene(line_ups.roster, rules, found.together), required, requirement)
  }

  first = try broken.find_where(found => found.has(requirement))
  together = line_ups.all[first].together
  of = assembly.convene(line_ups.roster, rules, together)
  Breach { requirement, together, at_fault: at_fault(of, required, requirement) }
}

fn at_fault(of: Assembly, required: Requirements, requirement: Requirement) -> List<Seat> {
  claim every at, seat in of.seats {
    result.has(seat) == breaks(required, requirement, of.game, at)
  }

  claim every seat in result { of.seats.has(seat) }

  all_decisive = of.seats.sum(seat => seat.power.decisive)
  proof requirements.forbids_what_breaks(
    required,
    of.game,
    of.seats.map(seat => seat.power),
    all_decisive,
  )
  of.seats.filter(seat => required.forbids(requirement, seat.power, all_decisive))
}
