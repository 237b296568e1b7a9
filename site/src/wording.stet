// Puts rules and names into words.
import ./rules/adoption { Renaming }
import ./rules/assembly { Seat, game_of }
import ./rules/charter { Basis, Majority, Rules, Weighting }
import ./rules/findings { Lift }
import ./rules/founders { Founder, Roster }
import ./rules/game { Heads, Weight }
import ./rules/near_miss
import ./rules/requirements { Limit }
import ./rules/roster_text { Listing }
import ./rules/search { Kept }
import ./rules/share
import ./rules/verdict { Breach, Verdict }
import ./rules/weights

pub fn listed(items: [Text]) -> Text {
  if items.size <= 1 { return items.join("") }
  "{items[..items.size - 1].join(", ")} and {items[items.size - 1]}"
}

expect [listed([]), listed(["A"]), listed(["A", "B"]), listed(["A", "B", "C"])]
  == ["", "A", "A and B", "A, B and C"]

pub fn names_or_nobody(names: [Text], nobody: Str = "nobody") -> Text {
  if names.is_empty() { nobody } else { listed(names) }
}

pub fn people(count: Int) -> Text { count.with_noun("person", "people") }

// A bloc's name is followed by those of its members.
pub fn full_name(seat: Seat, roster: [Founder]) -> Text {
  if not seat.is_bloc() { return seat.name }
  "{seat.name} ({seat.members.map(member => roster[member].name).join(", ")})"
}

pub fn lift_note(lift: Lift, seats: [Seat]) -> Text {
  (bloc, heavier) = (seats[lift.bloc], seats[lift.heavier])
  look_equal = bloc.weight == heavier.weight or bloc.power.index == heavier.power.index
  rounding = if look_equal { " Rounding hides the difference." } else { "" }
  "{bloc.name} has less weight than {heavier.name} but more power, because it brings {people(bloc.members.size)} to the head count.{rounding}"
}

pub table majority(needed: Majority) -> Text {
  :more_than_half    => "over half"
  :two_thirds        => "two thirds"
  :at_least(percent) => "{percent}%"
}

pub table short_majority(needed: Majority) -> Text {
  :more_than_half    => ">½"
  :two_thirds        => "⅔"
  :at_least(percent) => "{percent}%"
}

// The weight in favor as a figure, or in words if its figure would seem to be on the line.
pub fn in_favor(needed: Majority, weight: Weight, total: Weight) -> Text {
  side = near_miss.side(needed, weight, total) else return share.text(share.of(weight, total))
  "Just {side.name} {if needed is :more_than_half { "half" } else { majority(needed) }}"
}

// Each stretch is the first and last of a run of majorities that have no veto and no wasted vote.
pub fn advice(stretches: [(Majority, Majority)]) -> Text {
  if stretches.is_empty() {
    return "With these weights and this head count, every majority gives someone a veto or leaves someone with no say."
  }

  "Nobody has a veto and every vote matters with a majority {ranges(stretches)}."
}

expect advice([(:more_than_half, :at_least(55)), (:two_thirds, :two_thirds)])
  == "Nobody has a veto and every vote matters with a majority from over half to 55%, or of two thirds."

// Each stretch is the first and last of a run of majorities at which the bloc is lifted.
pub fn chart_note(bloc: Seat, stretches: [(Majority, Majority)]) -> Text {
  "With a majority {ranges(stretches)}, {bloc.name} has more power than a heavier voter, because it brings {people(bloc.members.size)} to the head count."
}

fn ranges(stretches: [(Majority, Majority)]) -> Text {
  worded = stretches.map(((first, last)) => {
    if first == last {
      "of {majority(first)}"
    } else {
      "from {majority(first)} to {majority(last)}"
    }
  })

  worded.join(", or ")
}

// The rules as a charter would state them, for these founders.
pub fn clause(rules: Rules, roster: Roster) -> Text {
  claim rules.head_count == 0 or result.contains(", and at least {people(rules.head_count)}")
  claim rules.whole_votes or result == rules_sentence(rules, roster.size)

  // A meeting that counts to this number reaches the page's own result, whoever teams up.
  spec all_votes = weights.of(roster, Weighting { blend: rules.blend, whole_votes: true }).sum()
  claim if rules.whole_votes {
    every together: List<Text> {
      result.ends_with(" is {game_of(roster, rules, together).weight_needed} of {all_votes}.")
    }
  }

  sentence = rules_sentence(rules, roster.size)
  if not rules.whole_votes { return sentence }
  total = weights.of(roster, rules.weighting()).sum()
  "{sentence} In whole votes, the majority is {rules.majority.weight_needed(total)} of {total}."
}

fn rules_sentence(rules: Rules, group_size: Size) -> Text {
  // Founders agree to these words, so they give the number that's held, whoever joins or leaves.
  claim rules.head_count == 0 or result.contains(", and at least {people(rules.head_count)}")

  used = Basis.all.filter(basis => rules.blend.part(basis) > 0)
  parts = used.map(basis => "{rules.blend.part(basis)}% {basis.name}")
  at_least = if rules.majority is :more_than_half { "" } else { "at least " }
  also = if rules.head_count == 0 { "" } else { ", and at least {people(rules.head_count)}" }
  today = if rules.head_count > group_size { ", which today means everyone" } else { "" }
  "Weight is {listed(parts)}. Passing takes {at_least}{majority(rules.majority)} of it{also}{today}."
}

pub fn head_count(held: Heads, group_size: Size) -> Text {
  if held == 0 { return "none" }
  if held > group_size { "{held}, so everyone" } else { "{held} of {people(group_size)}" }
}

pub fn verdict(found: Verdict) -> Text {
  (verb, extent) = if found.failing == 0 {
    ("Meets", "all")
  } else {
    ("Fails", "{found.failing} of")
  }

  if found.tried == 1 { return "{verb} your requirements." }
  "{verb} your requirements in {extent} {found.tried} line-ups."
}

pub fn breach(found: Breach, limit: Limit) -> Text {
  line_up = match found.together.size {
    0 => "everyone apart"
    1 => "{found.together[0]} together"
    else => "{listed(found.together)} each together"
  }

  has = if found.at_fault.size == 1 { "has" } else { "have" }
  fault = match found.requirement {
    :no_veto => "can block alone"
    :no_wasted_vote => "{has} no say"
    :power_limit => "{has} over {limit}% of the power"
  }

  "With {line_up}, {listed(found.at_fault.map(seat => seat.name))} {fault}."
}

pub fn tried(kept: Kept) -> Text {
  blends = if kept.blend {
    "only your blend"
  } else {
    "your blend and every blend in multiples of 5%"
  }

  majorities = if kept.majority { "only your majority" } else { "every majority" }
  head_counts = if kept.head_count {
    "only your head count"
  } else {
    "your head count and every one from none to everyone"
  }

  "The search tried {blends}, with {majorities}, and with {head_counts}."
}

pub fn replaced(listing: Listing) -> Text {
  note = if listing.has_headings { " The first line was taken for headings." } else { "" }
  "Replaced the founders.{note}"
}

pub fn opened(renamings: [Renaming]) -> Text {
  notes = renamings.map(renamed => " Its “{renamed.theirs}” is your “{renamed.yours}”.")
  "Opened the shared plan.{notes.join("")}"
}
