import ../wording
import ./charter { Blend }
import ./model { Group }
import ./requirements { Limit }
import ./roster_text

fn lines(group: Group, required: Requirements) -> List<Text> {
  found = judge(LineUps(group.people), group.rules, required)
  [wording.verdict(found)] + found.breaches.map(breach => wording.breach(breach, required.limit))
}

type People = Int where 1 <= it <= 9

test "a verdict is the model's" (seed: u64, size: People, required: Requirements) {
  group = model.draw_group(seed, size).with_whole_votes(each(false, true))
  expect lines(group, required) == group.verdict(required)
}

fn lines_by_money(list: Str, limit: Limit) -> List<Text> {
  blend = Blend { equal: 0, work: 0, money: 100 }
  rules = Rules { blend, majority: :more_than_half, head_count: 0 }
  group = Group { people: roster_text.parse(list).people, rules, together: [] }
  lines(group, Requirements { power_limit: true, limit })
}

test "the limit is judged before rounding" {
  // Some of these have a voter whose power is shown as a whole percentage, and is just over it.
  var near_misses = 0
  for seed in 0..300 {
    var group = model.draw_group(u64(seed), 9)
    for edit person in group.people { person.employer = "" }
    seats = assembly.convene(group.people, group.rules, []).seats
    (most, all) = (seats[0].power, seats.sum(seat => seat.power.decisive))
    limit = Limit.of(most.index / 100) else continue
    if most.index % 100 != 0 or 100 * most.decisive <= limit * all { continue }
    required = Requirements { no_veto: false, no_wasted_vote: false, power_limit: true, limit }
    expect lines(group, required)[0] == "Fails your requirements."
    near_misses += 1
  }

  expect near_misses > 0
}

test "each requirement has its own first line-up" {
  // Apart, Ann has half of the power. With Bob she has it all.
  expect lines_by_money("Bob,Acme,0,1\nAnn,Acme,0,2\nCal,,0,1\nDot,,0,1", limit: 49) == [
    "Fails your requirements in 2 of 2 line-ups.",
    "With Acme together, Acme bloc can block alone.",
    "With Acme together, Cal and Dot have no say.",
    "With everyone apart, Ann has over 49% of the power.",
  ]
}

test "a founder who's alone has a veto and all of the power" {
  expect lines_by_money("Ann", limit: 99) == [
    "Fails your requirements.",
    "With everyone apart, Ann can block alone.",
    "With everyone apart, Ann has over 99% of the power.",
  ]
}
