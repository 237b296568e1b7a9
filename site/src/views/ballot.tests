import test_tabs { css }
import ../helpers {
  by_money, open_group, open_in_whole_votes, open_with, quartet, switch_vote, the_four, whole_box,
}
import ../rules/charter { Majority }
import ../rules/model { percent_text }

with test_tabs

test "a trial vote shows its result, and who could change it" {
  tab = open_with(quartet())
  switch_vote(tab, "Bob")
  expect tab.is_visible("The proposal passes.") and tab.is_visible("70.0% of the weight in favor")
  expect tab.texts(css(".vote small")) == ["decisive", "30.0%", "decisive", "10.0%"]
  switch_vote(tab, "Cal")
  expect tab.is_visible("It fails: too little weight.")
    and tab.is_visible("50.0% of the weight in favor")
  expect tab.texts(css(".vote small")) == ["40.0%", "could pass it", "could pass it", "10.0%"]
}

test "a vote that has the weight can still fail the head count" {
  tab = open_with(quartet())
  tab.type("Head count", "3")
  tab.click("All against")
  expect tab.is_visible("It fails on both counts.")
  switch_vote(tab, "Ann")
  switch_vote(tab, "Bob")
  expect tab.is_visible("It fails: too few people.") and tab.is_visible("2 people in favor")
  expect tab.attribute(css(".met .line"), "style") == "left: 50%;"
  expect tab.attribute(css(".met .fill"), "style") == "width: 70%;"
  expect tab.attribute(css(".meter:not(.met) .line"), "style") == "left: 75%;"
}

test "a vote with exactly the weight and the people that it needs passes" {
  var start = quartet()
  start.rules.majority = :at_least(70)
  start.rules.head_count = 2
  tab = open_with(start)
  switch_vote(tab, "Cal")
  switch_vote(tab, "Dot")
  expect tab.is_visible("70.0% of the weight in favor") and tab.is_visible("2 people in favor")
  expect tab.is_visible("The proposal passes.") and tab.count(css(".meter.met")) == 2
}

test "a trial vote outlasts a bloc forming and a founder leaving" {
  tab = open_with(quartet())
  switch_vote(tab, "Bob")
  tab.click("Acme votes together")
  expect tab.texts(css(".vote[aria-pressed=false] .name")) == ["Acme bloc"]
  tab.click("Remove Bob")
  expect tab.is_visible("100% of the weight in favor")
}

const near_the_line: List<(Int, Int, Majority, Text, Bool)> = [
  (66_660, 33_340, :two_thirds, "Just under two thirds", false),
  (2, 1, :two_thirds, "66.7%", true),
  (50_001, 49_999, :more_than_half, "Just over half", true),
  (1, 1, :more_than_half, "50.0%", false),
  (5999, 4001, :at_least(60), "Just under 60%", false),
  (5994, 4006, :at_least(60), "59.9%", false),
  (99_999, 1, :at_least(100), ">99.9%", false),
]

test "a vote that only rounds to the majority's line says which side it's on" {
  (ann, bob, majority, label, passes) = near_the_line[each(0..7)]
  tab = open_with(by_money("Ann,,0,{ann}\nBob,,0,{bob}", majority: majority))
  switch_vote(tab, "Bob")
  expect tab.texts(css(".meter strong")) == ["{label} of the weight in favor"]
  expect tab.is_visible(
    if passes { "The proposal passes." } else { "It fails: too little weight." }
  )
}

// Each majority, with its line in words and in dollars out of 30,000.
const lines: List<(Majority, Text, Int)> = [
  (:more_than_half, "half", 15_000),
  (:at_least(51), "51%", 15_300),
  (:at_least(66), "66%", 19_800),
  (:two_thirds, "two thirds", 20_000),
  (:at_least(67), "67%", 20_100),
  (:at_least(99), "99%", 29_700),
]

test "as a vote creeps over the line, it only shows the line's figure when it's exactly there" {
  set_time_limit(120s)
  (majority, words, line) = lines[each(0..6)]

  // The votes come one by one, and land on both sides of each place where the rounding changes.
  totals = [-16, -15, -6, -5, -1, 0, 1, 14, 15, 24, 25].map(offset => line + offset) + [30_000]
  list = List.filled_by(
    totals.size,
    at => "P{at.zero_pad(2)},,0,{totals[at] - if at == 0 { 0 } else { totals[at - 1] }}",
  )
  tab = open_with(by_money(list.join("\n"), majority: majority))
  tab.click("All against")
  for at, total in totals {
    switch_vote(tab, "P{at.zero_pad(2)}")
    figure = percent_text(total, 30_000)
    label = if total == line or figure != percent_text(line, 30_000) {
      figure
    } else {
      "Just {if total < line { "under" } else { "over" }} {words}"
    }

    expect tab.texts(css(".meter strong")) == ["{label} of the weight in favor"]
    expect tab.is_visible("The proposal passes.")
      == (total > line or (total == line and words != "half"))
  }
}

// These weights are as large as weights get, so the comparison outgrows a browser's own numbers.
test "among fourteen people at the limits, one dollar and one hour put a vote over or under half" {
  set_time_limit(120s)
  (first, side) = each((0, "under"), (7, "over"))
  tab = open_group(model.at_the_limits(:more_than_half, head_count: 0, blocs: 0))
  for at in first..first + 7 { switch_vote(tab, "P{at}") }
  expect tab.texts(css(".meter strong")) == ["Just {side} half of the weight in favor"]
}

test "in whole votes, each voter and the tally are given in votes" {
  tab = open_in_whole_votes("Ann,,0,392\nBob,,0,344\nCal,,0,250\nDot,,0,10\nEve,,0,4")
  expect tab.texts(css(".vote small")) == ["39 votes", "34 votes", "25 votes", "1 vote", "0 votes"]
  expect tab.texts(css(".meter strong")) == ["99 of 99 votes in favor"]
  tab.click(whole_box)
  expect tab.texts(css(".vote small")) == ["39.2%", "34.4%", "25.0%", "1.0%", "0.4%"]
  expect tab.texts(css(".meter strong")) == ["100% of the weight in favor"]
}

test "a bloc casts its members' votes, and a head count still applies" {
  tab = open_in_whole_votes(the_four)
  tab.click("Acme votes together")
  tab.click("All against")
  switch_vote(tab, "Acme bloc")
  expect tab.texts(css(".meter strong")) == ["70 of 100 votes in favor"]
  expect tab.texts(css(".vote small")) == ["decisive", "20 votes", "10 votes"]
  expect tab.is_visible("The proposal passes.")
  tab.type("Head count", "3")
  expect tab.is_visible("It fails: too few people.")
  tab.click("All against")
  expect tab.texts(css(".vote small")) == ["70 votes", "20 votes", "10 votes"]
}

test "in whole votes, a trial vote comes out as a count by hand would" {
  // Ann and Bob have 50.8% under the blend, but only 50 of the 100 votes.
  tab = open_in_whole_votes("Ann,,0,254\nBob,,0,254\nCal,,0,246\nDot,,0,236\nEve,,0,10")
  for name in ["Cal", "Dot", "Eve"] { switch_vote(tab, name) }
  expect tab.texts(css(".meter strong")) == ["50 of 100 votes in favor"]
  expect tab.is_visible("It fails: too little weight.")
  switch_vote(tab, "Eve")
  expect tab.texts(css(".meter strong")) == ["51 of 100 votes in favor"]
  expect tab.is_visible("The proposal passes.")
}
