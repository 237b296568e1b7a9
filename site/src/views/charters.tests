import test_tabs { css, open_tab }
import ../helpers {
  open_group, open_with, paste_list, quartet, readings, save_as, saved_names, set_majority,
}
import ../rules/charter { Blend }
import ../rules/founders { Founder }
import ../rules/model
import ../rules/roster_text

with test_tabs

test "a saved charter shows what colleagues gain by voting together" {
  tab = open_with(quartet())
  set_majority(tab, :at_least(61))
  save_as(tab, "Strict")
  tab.type("Equal votes", "100")

  // Apart, the four are decisive 5, 3, 1 and 1 times. Together, Ann and the bloc need each other.
  expect tab.texts(css(".saved .held"))
    == ["40.0% of the power, on 50.0% of the weight", "50.0% of the power, on 50.0% of the weight"]
  expect tab.texts(css(".saved .apart dd")) == ["Ann", "nobody"]
  expect tab.texts(css(".saved .together dd")) == ["Acme bloc and Ann", "Dot"]
  expect tab.attribute(css(".saved .apart .staff:first-child"), "style") == "width: 30%;"
  expect tab.attribute(css(".saved .apart .staff:nth-child(2)"), "style") == "width: 10%;"
  expect tab.texts(css(".saved .clause"))
    == ["Weight is 100% money. Passing takes at least 61% of it."]
  expect tab.texts(css(".draft .held strong")) == ["50.0%", "60.0%"]
}

test "a saved charter is tried with its own blend and head count" {
  var start = quartet()
  start.rules.blend = Blend { equal: 20, work: 10, money: 70 }
  start.roster[2].employer = "Acme"
  start.rules.head_count = 4
  tab = open_with(start)
  save_as(tab, "Everyone")
  tab.type("Head count", "0")
  tab.type("Work contributed", "100")

  // Acme has 20% × 3/4 + 10% × 9/10 + 70% × 6/10 of the weight, and every voter is needed.
  expect tab.texts(css(".saved .held"))
    == ["75.0% of the power, on 66.0% of the weight", "50.0% of the power, on 66.0% of the weight"]
  expect tab.texts(css(".saved .apart dd")) == ["Ann, Bob, Cal and Dot", "nobody"]
  expect tab.attribute(css(".saved .together .staff"), "data-tip") == "Acme bloc: 50.0%"
  expect tab.texts(css(".saved .clause")) == [
    "Weight is 20% equal, 10% work and 70% money. Passing takes over half of it, and at least 4 people.",
  ]
}

test "deleting a charter keeps the others" {
  tab = open_tab("/")
  tab.click("Delete Double majority")
  expect saved_names(tab) == ["One person, one vote", "Those who do, decide", "First draft"]
}

test "each employer can be tried, and the largest comes first" {
  tab = open_tab("/")
  expect tab.texts(css(".draft .together dd"))[0] == "Halcyon bloc and Marta"
  tab.click(css("#charters button", text: "Northgate"))
  expect tab.texts(css(".draft .together dd"))[0] == "Northgate bloc"
}

test "with no colleagues there's nothing to compare" {
  var start = quartet()
  start.roster[0].employer = ""
  tab = open_with(start)
  expect tab.count(css(".apart")) == 1 and tab.count(css(".together")) == 0
}

test "using a charter brings back its rules, even after a reload" {
  tab = open_with(quartet())
  tab.type("Head count", "3")
  save_as(tab, "Heads")
  tab.type("Head count", "0")
  tab.reload()
  expect not tab.is_visible("in use")
  tab.click("Use Heads")
  expect readings(tab)[4] == "3 of 4 people" and tab.is_visible("in use")
  tab.click("Undo")
  expect readings(tab)[4] == "none"
}

test "a charter needs a name, and one that's taken replaces the old charter" {
  tab = open_with(quartet())
  tab.type("Charter’s name", "  ")
  expect tab.is_disabled("Save")
  save_as(tab, "One")
  save_as(tab, "Two")
  tab.type("Head count", "2")
  tab.type("Charter’s name", " ONE ")
  tab.click("Replace")
  expect saved_names(tab) == ["Two", "ONE"]
  expect tab.texts(css(".saved .clause"))[1]
    == "Weight is 100% money. Passing takes over half of it, and at least 2 people."
}

test "charters whose names differ only in spacing are the same charter" {
  tab = open_with(quartet())
  save_as(tab, "Plan A")
  save_as(tab, "Plan  A")
  expect saved_names(tab) == ["Plan A"]
}

test "a head count that's more than there are founders is shown, and said to mean everyone" {
  tab = open_tab("/")
  tab.type("Head count", "7")
  paste_list(tab, "Ann\nBob\nCal\nDot")
  save_as(tab, "Ours")
  ours = css(".saved:nth-child(2) .clause")
  rule = "Weight is 10% equal, 45% work and 45% money. Passing takes at least two thirds of it, and at least 7 people"
  expect tab.texts(ours) == ["{rule}, which today means everyone."]
  expect readings(tab)[4] == "7, so everyone"
  expect tab.texts(css("#blockers .names")) == ["Ann, Bob, Cal and Dot"]
  expect tab.is_visible("needs 4")

  paste_list(tab, "Ann\nBob\nCal\nDot\nEve")
  expect tab.texts(ours) == ["{rule}, which today means everyone."]
  paste_list(tab, "Ann\nBob\nCal\nDot\nEve\nFay\nGus")
  expect tab.texts(ours) == ["{rule}."] and readings(tab)[4] == "7 of 7 people"
}

test "the sentences and the slider give the head count that's held, as founders come and go" {
  set_time_limit(120s)
  (held, words) = each((1, "1 person"), (2, "2 people"), (5, "5 people"), (14, "14 people"))
  var start = quartet()
  start.rules.head_count = held
  tab = open_with(start)
  save_as(tab, "Held")
  for size in [1, held + 1, held - 1, held].filter(size => 1 <= size <= 14) {
    paste_list(tab, List.filled_by(size, at => "P{at}").join("\n"))
    ending = if size < held { ", which today means everyone." } else { "." }
    rule = "Weight is 100% money. Passing takes over half of it, and at least {words}{ending}"
    expect tab.texts(css(".clause")) == [rule, rule]
    expect readings(tab)[4]
      .starts_with(if size < held { "{held}, so everyone" } else { "{held} of {size} " })
  }
}

test "a charter says why a lighter bloc has a veto and a heavier person hasn't" {
  var start = quartet()
  start.roster =
    roster_text.parse("Ann,,0,35\nB,Acme,0,10\nC,Acme,0,10\nD,Acme,0,10\nE,,0,5\nF,,0,5").people
  start.rules.head_count = 4
  tab = open_with(start)
  save_as(tab, "Four heads")
  tab.type("Head count", "0")
  expect tab.texts(css(".saved .together dd")) == ["Acme bloc", "nobody"]
  expect tab.texts(css(".outcome .lift")) == [
    "Acme bloc has less weight than Ann but more power, because it brings 3 people to the head count.",
  ]
}

test "every bar of a bloc's power has the main picture's notes" {
  set_time_limit(120s)

  // Beside two rich independents, the head count lifts Acme in some of these groups.
  var group = model.draw_group(u64(each(0..8)), 8)
  for at, dollars in [1_000_000, 900_000] {
    group.people[at] = Founder { name: "Rich {at}", hours: 20_000, dollars }
  }

  for edit person in group.people[2..5] {
    person = Founder { ..person, employer: "Acme", dollars: 100 }
  }

  group.together = ["Acme"]
  group.rules.blend = Blend { equal: 25, work: 5, money: 70 }
  group.rules.head_count = each(0, 6)
  tab = open_group(group)
  save_as(tab, "Saved")
  tab.click(css("#charters button", text: "Acme"))
  tab.resize(390, 800)
  notes = tab.texts(css("#mismatch .why"))
  for place in [".draft .together", ".saved .together", ".glance"] {
    expect tab.texts(css("{place} .lift")) == notes
  }

  expect tab.count(css(".apart .lift")) == 0
}
