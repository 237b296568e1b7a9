import ./charter { Blend, Majority }
import ./game { Heads }
import ./model { Group, Standing }

const money_only = Blend { equal: 0, work: 0, money: 100 }

const patron_and_staff: List<Founder> = [
  Founder { name: "Ann", employer: "Acme", hours: 0, dollars: 10 },
  Founder { name: "Pat", hours: 0, dollars: 40 },
  Founder { name: "Bob", employer: "Acme", hours: 0, dollars: 10 },
  Founder { name: "Ivy", hours: 0, dollars: 30 },
  Founder { name: "Cal", employer: "Acme", hours: 0, dollars: 10 },
]

fn figures(head_count: Heads, together: [Text]) -> List<Text> {
  rules = Rules { blend: money_only, majority: :more_than_half, head_count }
  convene(patron_and_staff, rules, together).seats
    .map(seat => "{seat.name} {share.text(seat.weight)} {seat.power.decisive}")
}

test "a bloc is one voter, with all its members' weight" {
  expect figures(0, [])
    == ["Pat 40.0% 11", "Ivy 30.0% 5", "Ann 10.0% 3", "Bob 10.0% 3", "Cal 10.0% 3"]
  expect figures(0, ["Acme"]) == ["Pat 40.0% 2", "Acme bloc 30.0% 2", "Ivy 30.0% 2"]
}

test "a bloc brings all its members to a head count, and so can outrank a heavier person" {
  expect figures(3, ["Acme"]) == ["Pat 40.0% 1", "Acme bloc 30.0% 3", "Ivy 30.0% 1"]
}

test "a head count larger than the group asks for everyone" {
  expect figures(14, ["Acme"]) == ["Pat 40.0% 1", "Acme bloc 30.0% 1", "Ivy 30.0% 1"]
}

test "two blocs can form at once, and someone with no colleague keeps their own name" {
  people = [
    ("Ann", "Acme"), ("Bob", "Bolt"), ("Cal", "Solo"), ("Dot", "BOLT"), ("Eve", "acme"),
  ].map(((name, employer)) => Founder { name, employer, hours: 0, dollars: 0 })
  rules = Rules { blend: money_only, majority: :more_than_half, head_count: 0 }
  seats = convene(people, rules, ["bolt", "Solo", "ACME"]).seats
  expect seats.map(seat => "{seat.name} at {seat.employer}")
    == ["Acme bloc at Acme", "Bolt bloc at Bolt", "Cal at Solo"]
  expect seats.map(seat => seat.members) == [[0, 4], [1, 3], [2]]
}

type Amount = Int where 0 <= it <= 6

// This model knows nothing of seats. It tries each vote of the people, and skips those that split
// Acme.
fn model_decisive(people: [Founder], rules: Rules, is_together: Bool, person: Size) -> Int {
  own = weights.before_whole_votes(people, rules.blend)
  var bloc = 0
  for at, other in people {
    if is_together and other.employer == "Acme" { bloc |= 1 << at }
  }

  moved = if ((bloc >> person) & 1) == 1 { bloc } else { 1 << person }
  var count = 0
  for yes in 0..(1 << people.size) {
    if ((yes & bloc) != 0 and (yes & bloc) != bloc) or (yes & moved) == 0 { continue }
    if model_passes(own, rules, yes) and not model_passes(own, rules, yes - moved) { count += 1 }
  }

  count
}

fn model_passes(own: [Weight], rules: Rules, yes: Int) -> Bool {
  in_favor = List.filled_by(own.size, at => at).filter(at => ((yes >> at) & 1) == 1)
  weight = in_favor.sum(at => Int(own[at]))
  total = own.sum(each => Int(each))
  has_weight = match rules.majority {
    :more_than_half => weight > total - weight
    :two_thirds => weight >= 2 * (total - weight)
    :at_least(percent) => 100 * weight / total >= percent
  }

  has_weight and (in_favor.size >= rules.head_count or in_favor.size == own.size)
}

test "everyone's count matches a plain model" (
  drawn: List<(Amount, Amount, Bool)>,
  equal: Amount,
  majority: Majority,
  head_count: Amount,
  is_together: Bool,
) {
  var people = [Founder { name: "First", hours: 1, dollars: 0 }].list()
  for at, (hours, dollars, is_staff) in drawn.first_items(6) {
    people.push(Founder {
      name: "{at}",
      employer: if is_staff { "Acme" } else { "" },
      hours,
      dollars,
    })
  }

  rules = Rules {
    blend: Blend { equal: 10 * equal, work: 60 - 10 * equal, money: 40 },
    majority,
    head_count,
  }

  together: List<Text> = if is_together { ["Acme"] } else { [] }
  assembly = convene(people, rules, together)
  for person in 0..people.size {
    expect assembly.seats[assembly.seat_of(person)].power.decisive
      == model_decisive(people, rules, is_together, person)
  }
}

fn standings(group: Group) -> List<Standing> {
  seats = convene(group.people, group.rules, group.together).seats
  seats.sorted_by(seat => seat.members[0]).map(seat => Standing {
    name: seat.name,
    members: seat.members,
    weight: share.text(seat.weight),
    decisive: seat.power.decisive,
    power: share.text(seat.power.index),
    blocks_alone: seat.power.blocks_alone,
    passes_alone: seat.power.passes_alone,
    never_matters: seat.power.never_matters,
  })
}

test "every figure matches the independent model, in groups of every size" (seed: u64) {
  group = model.draw_group(seed, 1 + Int(seed % 13)).with_whole_votes(each(false, true))
  expect standings(group) == group.standings()
}

test "every figure matches the independent model, for fourteen people" (seed: u64) {
  set_time_limit(120s)
  group = model.draw_group(seed, 14).with_whole_votes(each(false, true))
  expect standings(group) == group.standings()
}

test "fourteen people at the limits match the independent model" {
  set_time_limit(120s)
  group = model.at_the_limits(
    each(Majority.more_than_half, :two_thirds, :at_least(100)),
    each(0, 8, 14),
    blocs: each(0..=2),
  ).with_whole_votes(each(false, true))

  expect standings(group) == group.standings()
}

test "in whole votes, a bloc casts its members' votes and not its own rounded percentage" {
  // Acme's 49.8% would round to 50 votes, but its people have 17 each, which is over half of 101.
  people = [("Ann", "Acme", 166), ("Bob", "Acme", 166), ("Cal", "Acme", 166), ("Dot", "", 502)].map(
    ((name, employer, dollars)) => Founder { name, employer, hours: 0, dollars }
  )
  rules = Rules { blend: money_only, majority: :more_than_half, head_count: 0, whole_votes: true }
  of = convene(people, rules, ["Acme"])
  expect of.game.voters.map(voter => voter.weight) == [51, 50] and of.game.weight_needed == 51
  expect of.seats.map(seat => (seat.name, seat.power.passes_alone))
    == [("Acme bloc", true), ("Dot", false)]
}

test "one dollar in fourteen million settles a tie" {
  var people = List.filled_by(14, at => Founder { name: "{at}", hours: 20_000, dollars: 1_000_000 })
  people[0].dollars -= 1
  seats =
    convene(people, Rules { blend: money_only, majority: :more_than_half, head_count: 0 }, []).seats

  // Seven pass a proposal unless the first is among them, so that vote never tips one. Anyone else
  // tips six of the other twelve, alone or with the first: 924 coalitions each way.
  expect seats.map(seat => seat.power.decisive) == List.filled(13, 1848) + [0]
  expect seats.filter(seat => seat.power.never_matters).map(seat => seat.name) == ["0"]
}
