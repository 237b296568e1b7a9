// The rules that the founders choose: how votes are weighted, and what it takes to pass a proposal.
import json { Json }
import ./game { Heads, Weight }

pub type Percent = Int where 0 <= it <= 100

pub table Basis | label: Str {
  equal         | "Equal votes"
  work          | "Work contributed"
  money         | "Money given"
}

// How much of all the weight is handed out on each basis.
pub data Blend { equal: Percent, work: Percent, money: Percent } where equal + work + money == 100

pub fn Blend.part(self, basis: Basis) -> Percent {
  match basis {
    :equal => @equal
    :work => @work
    :money => @money
  }
}

// Sets one part. The other two share what's left, in the proportion that they had.
pub fn Blend.with_part(self, basis: Basis, percent: Percent) -> Blend {
  claim result.part(basis) == percent
  claim if percent == @part(basis) { result == self }

  left = 100 - percent
  match basis {
    :equal => {
      work = first_portion(left, @work, @money)
      Blend { equal: percent, work, money: left - work }
    }
    :work => {
      equal = first_portion(left, @equal, @money)
      Blend { equal, work: percent, money: left - equal }
    }
    :money => {
      equal = first_portion(left, @equal, @work)
      Blend { equal, work: left - equal, money: percent }
    }
  }
}

fn first_portion(amount: Percent, first: Percent, second: Percent) -> Percent {
  claim result <= amount
  claim if amount == first + second { result == first }

  both = first + second
  if both == 0 { amount / 2 } else { (amount * first + both / 2) / both }
}

pub type OverHalf = Int where 51 <= it <= 100

// Two thirds has a case of its own, since neither 66% nor 67% is the same rule.
pub type Majority = more_than_half | two_thirds | at_least(OverHalf)

// Every majority, from the easiest to reach to the hardest.
pub const majorities: List<Majority> = list_majorities()

fn list_majorities() -> List<Majority> {
  var all: List<Majority> = [:more_than_half]
  for percent in 51..=100 {
    if percent == 67 { all.push(:two_thirds) }
    all.push(:at_least(percent))
  }

  all
}

// Orders the majorities, as the three-hundredths of the weight that they ask for.
pub fn Majority.strictness(self) -> Int {
  match self {
    :more_than_half => 150
    :two_thirds => 200
    :at_least(percent) => 3 * percent
  }
}

pub fn are_ascending(listed: [Majority]) -> Bool {
  every later in 0..listed.size {
    every earlier in 0..later { listed[earlier].strictness() < listed[later].strictness() }
  }
}

// The build works these out, since a proof can't follow so long a loop.
const is_in_order: Bool = are_ascending(majorities)

const is_complete: Bool = majorities.has(:more_than_half)
  and majorities.has(:two_thirds)
  and every percent in 51..=100 { majorities.has(:at_least(percent)) }

pub proof fn all_are_listed_in_order(majority: Majority) {
  claim majorities.has(majority)
  claim are_ascending(majorities)

  prove is_in_order and is_complete
}

pub proof fn stricter_is_harder(easier: Majority, harder: Majority, weight: Int, total: Int) {
  require easier.strictness() <= harder.strictness(), total > 0
  claim if reaches(harder, weight, total) { reaches(easier, weight, total) }
}

// How many steps of the slider it is from over half.
pub spec fn steps_to(majority: Majority) -> Int {
  match majority {
    :more_than_half => 0
    :two_thirds => 17
    :at_least(percent) => percent - 50 + Int(percent > 66)
  }
}

const is_numbered: Bool = every at, majority in majorities {
  at == (majority.strictness() - 150) / 3 + Int(majority.strictness() >= 200)
}

pub fn Majority.position(self) -> Size {
  claim result == steps_to(self)

  prove is_numbered
  majorities.find(self) else panic("every majority is listed")
}

pub spec fn reaches(majority: Majority, weight: Int, total: Int) -> Bool {
  match majority {
    :more_than_half => 2 * weight > total
    :two_thirds => 3 * weight >= 2 * total
    :at_least(percent) => 100 * weight >= percent * total
  }
}

pub fn Majority.weight_needed(self, total: Weight) -> Weight {
  require total > 0
  claim every weight: Weight { (weight >= result) == reaches(self, weight, total) }

  // A proposal and its opposite can never both pass, and everyone together can always pass one.
  claim total < 2 * result and result <= total

  match self {
    :more_than_half => total / 2 + 1
    :two_thirds => (2 * total).ceil_div(3)
    :at_least(percent) => (percent * total).ceil_div(100)
  }
}

// `head_count` is how many people have to be in favor, or 0 if there's no such requirement.
pub data Rules {
  blend: Blend,
  majority: Majority,
  head_count: Heads,
  // Older plans and links don't have this.
  whole_votes: Bool = false,
}

// The part of the rules that settles each founder's weight. Rules keeps these as two fields, since
// that's how saved plans and links have them.
pub data Weighting { blend: Blend, whole_votes: Bool }

pub fn Rules.weighting(self) -> Weighting {
  // Claims call this as well as code, so they'd share a slip in it.
  claim result.blend == @blend and result.whole_votes == @whole_votes

  Weighting { blend: @blend, whole_votes: @whole_votes }
}

// A head count that was set for a larger group asks for everyone.
pub fn Rules.heads_needed(self, people: Size) -> Heads { min(@head_count, people) }

pub data Charter { name: Text, rules: Rules }

pub Blend is Json
pub Majority is Json
pub Rules is Json
pub Charter is Json
