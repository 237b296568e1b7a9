// A slow, plain model of the whole page's arithmetic, written from README.md. It uses none of the
// code that it checks, not even for weights or rounding, so keep it that way.
import random
import ./charter { Blend, Majority, Rules }
import ./founders { Founder, max_dollars, max_hours }
import ./requirements { Requirements }
import ./search { Kept }

// `together` names the employers whose people vote as one.
pub data Group { people: List<Founder>, rules: Rules, together: List<Text> }

// A voter's figures, as the page should print them.
pub data Standing {
  name: Text,
  members: List<Size>,
  weight: Text,
  decisive: Int,
  power: Text,
  blocks_alone: Bool,
  passes_alone: Bool,
  never_matters: Bool,
}

// The voters are in the order of their first members.
pub fn Group.standings(self) -> List<Standing> {
  voters = @voters()

  // A coalition is a number, with a bit for each voter.
  all = List.filled_by(1 << voters.size, coalition => coalition)
  passes = all.map(coalition => {
    var in_favor = List<Size>()
    for voter, members in voters {
      if includes(coalition, voter) { in_favor.extend(members) }
    }

    @passes(in_favor)
  })

  counts = List.filled_by(voters.size, voter => {
    all.count(yes => includes(yes, voter) and passes[yes] and not passes[yes - (1 << voter)])
  })

  List.filled_by(voters.size, voter => {
    (members, first) = (voters[voter], @people[voters[voter][0]])
    Standing {
      name: if members.size == 1 { first.name } else { "{first.employer} bloc" },
      members,
      weight: @weight_text(members),
      decisive: counts[voter],
      power: percent_text(counts[voter], counts.sum()),
      blocks_alone: all.all(yes => includes(yes, voter) or not passes[yes]),
      passes_alone: all.all(yes => passes[yes] or not includes(yes, voter)),
      never_matters: all.all(yes => passes[yes] == passes[yes ^ (1 << voter)]),
    }
  })
}

// The names of the voters who are decisive more often than some voter with more weight.
pub fn Group.lifted(self) -> List<Text> {
  voters = @standings()

  // Every weight is a fraction with the same bottom.
  lifted = voters.filter(voter => voters.any(other => {
    @weight(other.members).0 > @weight(voter.members).0 and other.decisive < voter.decisive
  }))

  lifted.map(voter => voter.name)
}

// Each setting of the switches, as the employers that are switched on.
pub fn Group.line_ups(self) -> List<List<Text>> {
  var switches = List<Text>()
  for at, person in @people {
    staff = @staff(person.employer)
    if staff.size > 1 and staff[0] == at { switches.push(person.employer) }
  }

  places = List.filled_by(switches.size, at => Size(at))
  settings = List.filled_by(1 << switches.size, bits => places.filter(at => includes(bits, at)))
  settings.sorted_by(on => (on.size, copy on)).map(on => on.map(at => switches[at]))
}

// For each of the three requirements, the names of the voters who break it, heaviest first.
fn Group.at_fault(self, required: Requirements) -> List<List<Text>> {
  voters = @standings().sorted_by(voter => -@weight(voter.members).0)
  all = voters.sum(voter => voter.decisive)
  found = [
    voters.filter(voter => required.no_veto and voter.blocks_alone),
    voters.filter(voter => required.no_wasted_vote and voter.never_matters),
    voters.filter(voter => required.power_limit and voter.decisive > all * required.limit / 100),
  ]

  found.map(some_voters => some_voters.map(voter => voter.name))
}

// The verdict, and the lines under it.
pub fn Group.verdict(self, required: Requirements) -> List<Text> {
  settings = @line_ups()
  faults = settings.map(together => Group { ..self, together }.at_fault(required))
  failing = faults.count(found => found.any(names => names.size > 0))
  var lines: List<Text> = [
    match (failing, settings.size) {
      (0, 1) => "Meets your requirements."
      (_, 1) => "Fails your requirements."
      (0, all) => "Meets your requirements in all {all} line-ups."
      (_, all) => "Fails your requirements in {failing} of {all} line-ups."
    },
  ]

  for kind in 0..3 {
    first = faults.find_where(found => found[kind].size > 0) else continue
    (on, names) = (settings[first], faults[first][kind])
    who = ["everyone apart", "{in_words(on)} together", "{in_words(on)} each together"]
    have = if names.size > 1 { "have" } else { "has" }
    what = ["can block alone", "{have} no say", "{have} over {required.limit}% of the power"]
    lines.push("With {who[min(on.size, 2)]}, {in_words(names)} {what[kind]}.")
  }

  lines
}

// Lists all the rules that are to be tried, nearest first, and takes the first that will do.
pub fn Group.nearest(self, required: Requirements, kept: Kept) -> Rules? {
  var slider: List<Majority> = [:more_than_half]
  for percent in 51..=66 { slider.push(:at_least(percent)) }
  slider.push(:two_thirds)
  for percent in 67..=100 { slider.push(:at_least(percent)) }
  (was, start) = (@rules.blend, slider.find(@rules.majority) else panic("it's on the slider"))

  // They're listed in the order that settles ties, which the sort keeps.
  var tried = List<((Int, Int, Int), Rules)>()
  for equal in reverse 0..=100 {
    for work in reverse 0..=100 - equal {
      blend = Blend { equal, work, money: 100 - equal - work }
      if blend != was and (kept.blend or equal % 5 != 0 or work % 5 != 0) { continue }
      change = (equal - was.equal).abs() + (work - was.work).abs() + (blend.money - was.money).abs()
      for step, majority in slider {
        if step != start and kept.majority { continue }
        for head_count in 0..=14 {
          more_heads = head_count - @rules.head_count
          if more_heads != 0 and (kept.head_count or head_count > @people.size) { continue }
          distance = (change, (Int(step) - start).abs(), more_heads.abs())
          tried.push((distance, Rules { ..@rules, blend, majority, head_count }))
        }
      }
    }
  }

  settings = @line_ups().reversed()
  tried.sorted_by(it => it.0).map(it => it.1).first_where(rules => settings.all(together => {
    Group { ..self, rules, together }.at_fault(required).all(names => names.is_empty())
  }))
}

fn in_words(names: [Text]) -> Text {
  var words = ""
  for at, name in names {
    if at > 0 {
      words.add(if at == names.size - 1 { " and " } else { ", " })
    }

    words.add(name)
  }

  words
}

fn includes(coalition: Int, voter: Size) -> Bool { ((coalition >> voter) & 1) == 1 }

pub fn Group.staff(self, employer: Str) -> List<Size> {
  List
    .filled_by(@people.size, at => Size(at))
    .filter(at => is_employer(employer) and @people[at].employer.equals_no_case_ascii(employer))
}

fn is_employer(word: Str) -> Bool { word != "" and word.lower_ascii() != "independent" }

fn Group.voters(self) -> List<List<Size>> {
  var voters = List<List<Size>>()
  for at, person in @people {
    is_in_bloc = is_employer(person.employer)
      and @together.any(employer => employer.equals_no_case_ascii(person.employer))
    members: List<Size> = if is_in_bloc { @staff(person.employer) } else { [at] }
    if members[0] == at { voters.push(members) }
  }

  voters
}

fn Group.passes(self, in_favor: [Size]) -> Bool {
  (yes, all) = @weight(in_favor)
  has_weight = match @rules.majority {
    :more_than_half => yes > all - yes
    :two_thirds => yes >= 2 * (all - yes)
    :at_least(percent) => 100 * yes / all >= percent
  }

  has_weight and (in_favor.size >= @rules.head_count or in_favor.size == @people.size)
}

// These people's share of the weight, as a fraction.
fn Group.weight(self, members: [Size]) -> (i128, i128) {
  if not @rules.whole_votes { return @exact_weight(members) }
  votes = @votes()
  (members.sum(at => votes[at]), votes.sum())
}

// Each person's whole percentage, and one more if what's left over is half or more.
pub fn Group.votes(self) -> List<Int> {
  List.filled_by(@people.size, at => {
    (own, all) = @exact_weight([at])
    Int(100 * own / all) + Int(2 * (100 * own % all) >= all)
  })
}

// The blend's three parts are added up by the schoolbook rule.
fn Group.exact_weight(self, members: [Size]) -> (i128, i128) {
  parts = [
    (@rules.blend.equal, @share_of(members, _ => 1)),
    (@rules.blend.work, @share_of(members, person => person.hours)),
    (@rules.blend.money, @share_of(members, person => person.dollars)),
  ]

  var top: i128 = 0, bottom: i128 = 1
  for (percent, (own, all)) in parts {
    top = top * 100 * all + bottom * percent * own
    bottom *= 100 * all
  }

  (top, bottom)
}

fn Group.share_of(self, members: [Size], amount: fn(Founder) -> Int) -> (Int, Int) {
  all = @people.sum(amount)
  if all == 0 {
    (members.size, @people.size)
  } else {
    (members.sum(at => amount(@people[at])), all)
  }
}

pub fn Group.weight_text(self, members: [Size]) -> Text {
  (own, all) = @weight(members)
  percent_text(own, all)
}

pub fn percent_text(part: i128, all: i128) -> Text {
  if part == 0 { return "0%" }
  if part == all { return "100%" }
  tenths = (2000 * part / all + 1) / 2
  if tenths == 0 { return "<0.1%" }
  if tenths == 1000 { return ">99.9%" }
  "{tenths / 10}.{tenths % 10}%"
}

pub fn Group.with_whole_votes(self, whole_votes: Bool) -> Group {
  Group { ..self, rules: Rules { ..@rules, whole_votes } }
}

const employers: List<Text> = ["", "independent", "Acme", "ACME", "Bolt", "bolt", "Cove"]

// Up to three blocs, any blend and any head count. In some groups everyone's amounts are within a
// hair of the limits, so that many coalitions land on the threshold or just miss it.
pub fn draw_group(seed: u64, size: Size) -> Group {
  var rng = random.new(seed)
  (hours_style, dollars_style) = (rng.below(5), rng.below(5))
  var people = List<Founder>()
  for at in 0..size {
    people.push(Founder {
      name: "P{at}",
      employer: employers[rng.below(employers.size)],
      hours: draw_amount(edit rng, hours_style, max_hours),
      dollars: draw_amount(edit rng, dollars_style, max_dollars),
    })
  }

  var together = List<Text>()
  for employer in ["acme", "Bolt", "Cove", "Gone", ""] {
    if rng.below(2) == 0 { together.push(employer) }
  }

  if together.has("") { together.push("Independent") }

  majority: Majority = match rng.below(4) {
    0 => :more_than_half
    1 => :two_thirds
    else => :at_least(51 + rng.below(50))
  }

  head_count = if rng.below(3) == 0 { 0 } else { rng.below(min(size + 2, 14) + 1) }
  Group { people, together, rules: Rules { blend: draw_blend(edit rng), majority, head_count } }
}

fn draw_amount(edit rng: random.Rng, style: Int, limit: Int) -> Int {
  match style {
    0 => limit - rng.below(3)
    1 => rng.below(limit + 1)
    2 => limit >> rng.below(21)
    3 => rng.below(7)
    else => if rng.below(14) == 0 { limit } else { 0 }
  }
}

// A part is often 0, and sometimes two are.
fn draw_blend(edit rng: random.Rng) -> Blend {
  (a, b) = ((rng.below(161) - 30).clamp(0, 100), (rng.below(161) - 30).clamp(0, 100))
  Blend { equal: min(a, b), work: (a - b).abs(), money: 100 - max(a, b) }
}

// Fourteen people whose weights are as large as weights get, and differ by parts in a million.
pub fn at_the_limits(majority: Majority, head_count: Int, blocs: Size) -> Group {
  people = List.filled_by(14, at => Founder {
    name: "P{at}",
    employer: ["Acme", "Bolt", "", "", ""][at % 5],
    hours: max_hours - at % 2,
    dollars: max_dollars - at % 3,
  })

  together = ["Acme", "Bolt"][..blocs].map(employer => Text(employer))
  blend = Blend { equal: 1, work: 2, money: 97 }
  Group { people, together, rules: Rules { blend, majority, head_count } }
}

test "the model agrees with a count by hand" {
  people = [("Cal", 200), ("Ann", 400), ("Dot", 100), ("Bob", 300)].map(
    ((name, dollars)) => Founder { name, hours: 0, dollars }
  )
  blend = Blend { equal: 0, work: 0, money: 100 }
  rules = Rules { blend, majority: :more_than_half, head_count: 0 }
  expect Group { people, rules, together: [] }.standings()
      .map(it => "{it.name} {it.weight} {it.decisive} {it.power}")
    == ["Cal 20.0% 3 25.0%", "Ann 40.0% 5 41.7%", "Dot 10.0% 1 8.3%", "Bob 30.0% 3 25.0%"]
}
