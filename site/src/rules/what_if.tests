import ./charter { Blend }
import ./model { Group }

test "an employer's counts are added up before they're rounded" {
  // Each of three equals shows 33.3%, and two of them have 66.7%, not 66.6%.
  people = [("Ann", "Acme"), ("Bob", ""), ("Cal", "ACME")].map(((name, employer)) => Founder {
    name,
    employer,
    hours: 0,
    dollars: 0,
  })

  rules = Rules {
    blend: Blend { equal: 100, work: 0, money: 0 },
    majority: :more_than_half,
    head_count: 0,
  }

  both = compare(people, rules, "acme")
  expect [both.apart.weight, both.apart.power] == [6670, 6670]
  expect [both.together.weight, both.together.power] == [6670, share.whole]
}

fn model_totals(group: Group, employer: Str) -> (Text, Text) {
  (staff, voters) = (group.staff(employer), group.standings())
  theirs = voters.filter(voter => staff.has(voter.members[0]))
  (
    group.weight_text(staff),
    model.percent_text(theirs.sum(voter => voter.decisive), voters.sum(voter => voter.decisive)),
  )
}

test "an employer's totals match the independent model" (seed: u64) {
  set_time_limit(120s)
  group = model.draw_group(seed, 1 + Int(seed % 14)).with_whole_votes(each(false, true))
  both = compare(group.people, group.rules, "acme")
  expect (share.text(both.apart.weight), share.text(both.apart.power))
    == model_totals(Group { ..group, together: [] }, "Acme")
  expect (share.text(both.together.weight), share.text(both.together.power))
    == model_totals(Group { ..group, together: ["Acme"] }, "Acme")
}
