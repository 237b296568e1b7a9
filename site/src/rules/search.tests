import ../helpers { by_money, seven_pairs, two_blocs }
import ../wording
import ./example
import ./model { Group }
import ./requirements { Limit }
import ./roster_text

// Rules are written as equal/work/money, the majority and the head count.
fn answer(asked: Question) -> Text {
  rules = nearest(asked) else return "none"
  Blend { equal, work, money } = rules.blend
  "{equal}/{work}/{money}, {wording.majority(rules.majority)}, {rules.head_count}"
}

fn from_example(required: Requirements, kept: Kept = Kept {}) -> Question {
  Question { roster: example.start().roster, present: example.start().rules, required, kept }
}

fn up_to(limit: Limit) -> Requirements { Requirements { power_limit: true, limit } }

test "searches from the example's own rules" {
  set_time_limit(120s)
  (required, kept, expected) = each(
    (Requirements {}, Kept {}, "10/45/45, 54%, 0"),
    (Requirements {}, Kept { majority: true }, "100/0/0, two thirds, 0"),
    (Requirements {}, Kept { blend: true, majority: true }, "none"),
    (up_to(50), Kept {}, "10/45/45, 54%, 7"),
    (up_to(40), Kept { head_count: true }, "80/20/0, 64%, 0"),
    (up_to(35), Kept {}, "20/10/70, 55%, 8"),
    (up_to(33), Kept {}, "none"),
    (
      Requirements { no_veto: false },
      Kept { majority: true, head_count: true },
      "25/45/30, two thirds, 0",
    ),
  )

  expect answer(from_example(required, kept)) == expected
}

test "a head count gives Fay a say against two blocs" {
  plan = by_money(two_blocs)
  asked = Question { ..from_example(Requirements {}), roster: plan.roster, present: plan.rules }
  expect answer(asked) == "0/0/100, over half, 4"
}

test "a head count that's more than there are people is measured from its own number" {
  var asked = from_example(Requirements {})
  asked.roster = roster_text.parse("Ann\nBob\nCal\nDot").people
  asked.present.head_count = 7
  expect answer(asked) == "10/45/45, two thirds, 3"
  expect answer(Question { ..asked, kept: Kept { head_count: true } }) == "none"

  // It's tried too, and so is a blend that isn't in multiples of 5%.
  asked.required.no_veto = false
  asked.present.blend = Blend { equal: 33, work: 33, money: 34 }
  expect answer(asked) == "33/33/34, two thirds, 7"
}

test "searches for fourteen founders" {
  set_time_limit(120s)
  (has_employers, limit, expected) =
    each((true, 20, "10/45/45, two thirds, 11"), (true, 14, "none"), (false, 7, "none"))
  roster = roster_text.parse(seven_pairs(has_employers)).people
  expect answer(Question { ..from_example(up_to(limit)), roster }) == expected
}

test "a limit of exactly an equal share can be met" {
  asked = Question { ..from_example(up_to(25)), roster: by_money(two_blocs).roster }
  expect answer(Question { ..asked, required: Requirements { ..up_to(25), no_veto: false } })
    == "10/45/45, two thirds, 6"
  expect answer(Question { ..asked, required: Requirements { ..up_to(24), no_veto: false } })
    == "none"
}

test "the slowest search that's known counts thirteen near equals under all the rules, in vain" {
  set_time_limit(120s)
  var people = model.at_the_limits(:two_thirds, head_count: 0, blocs: 0).people
  for at in 0..people.size {
    people[at].employer = if at < 2 { "Acme" } else { "" }
  }

  expect answer(Question { ..from_example(up_to(8)), roster: people }) == "none"
}

type People = Int where 1 <= it <= 5

test "the answer is the model's" (seed: u64, size: People, required: Requirements, kept: Kept) {
  set_time_limit(120s)
  group = model.draw_group(seed, size).with_whole_votes(each(false, true))
  expect nearest(Question { roster: group.people, present: group.rules, required, kept })
    == group.nearest(required, kept)
}

test "in whole votes, the search passes over rules that are only fair before rounding" {
  // Dot's 0.4% settles any tie among the others, but it rounds to no vote.
  plan = by_money("Ann,,0,249\nBob,,0,249\nCal,,0,249\nEve,,0,249\nDot,,0,4")
  kept = Kept { head_count: true }
  var asked = Question { roster: plan.roster, present: plan.rules, required: Requirements {}, kept }
  expect nearest(asked) == plan.rules
  asked.present.whole_votes = true
  expect nearest(asked) == Rules { ..asked.present, blend: Blend { equal: 5, work: 0, money: 95 } }
}
