import test_tabs { css, open_tab }
import ../helpers { by_money, named, open_with, quartet, readings, ribbon_labels, set_majority }
import ../rules/charter { Blend }
import ../rules/roster_text

with test_tabs

test "the blend sets the weights, and always adds up to 100%" {
  tab = open_with(quartet())
  tab.type("Work contributed", "100")
  expect ribbon_labels(tab)
    == ["Dot 40.0% 41.7%", "Cal 30.0% 25.0%", "Bob 20.0% 25.0%", "Ann 10.0% 8.3%"]
  tab.type("Equal votes", "40")
  expect readings(tab) == ["40%", "60%", "0%", "over half", "none"]
  expect ribbon_labels(tab)
    == ["Dot 34.0% 41.7%", "Cal 28.0% 25.0%", "Bob 22.0% 25.0%", "Ann 16.0% 8.3%"]
}

// Other tests name a majority, and leave it to `set_majority` and `column_at` to find its place.
test "the slider's steps and the chart's columns go up by 1%, with two thirds after 66%" {
  tab = open_with(quartet())
  percents = List.filled_by(50, at => "{51 + at}%")
  for step, reading in ["over half"] + percents[..16] + ["two thirds"] + percents[16..] {
    tab.type("Majority of the weight", "{step}")
    expect readings(tab)[3] == reading
    expect tab.count(css(".stop.chosen:nth-child({step + 1})")) == 1
  }
}

test "a higher majority makes vetoes, from just past the weight that the others have" {
  tab = open_with(quartet())
  set_majority(tab, :at_least(60))
  expect readings(tab)[3] == "60%" and named(tab) == ["Nobody", "Nobody"]
  set_majority(tab, :at_least(61))
  expect named(tab) == ["Ann", "Nobody"]
  set_majority(tab, :two_thirds)
  expect readings(tab)[3] == "two thirds"
  set_majority(tab, :at_least(90))
  expect readings(tab)[3] == "90%" and named(tab) == ["Ann, Bob and Cal", "Dot"]
}

test "a head count of three makes four people equal" {
  tab = open_with(quartet())
  tab.type("Head count", "3")
  expect readings(tab)[4] == "3 of 4 people"
  expect tab.texts(css(".ribbons .power .figure")) == ["25.0%", "25.0%", "25.0%", "25.0%"]
}

test "colleagues can vote together, and apart again" {
  tab = open_with(quartet())
  tab.click("Acme votes together")
  expect ribbon_labels(tab) == ["Acme bloc 50.0% 60.0%", "Ann 40.0% 20.0%", "Dot 10.0% 20.0%"]
  tab.click("Acme votes together")
  expect ribbon_labels(tab).size == 4
}

test "two blocs can vote at once, and each switch leaves the other alone" {
  var start = quartet()
  start.roster[1].employer = "Bolt"
  start.roster[2].employer = "Bolt"
  tab = open_with(start)
  tab.click("Acme votes together")
  tab.click("Bolt votes together")
  expect ribbon_labels(tab) == ["Acme bloc 50.0% 50.0%", "Bolt bloc 50.0% 50.0%"]
  tab.click("Acme votes together")
  expect tab.texts(css(".ribbons .name")) == ["Bolt bloc", "Bob", "Cal"]
}

test "a bloc's switch still works once its employer is spelled another way" {
  var start = quartet()
  start.together = ["ACME"]
  tab = open_with(start)
  expect tab.is_checked("Acme votes together") and ribbon_labels(tab).size == 3
  tab.click("Acme votes together")
  expect ribbon_labels(tab).size == 4
}

test "the page explains a bloc that a head count lifts above a heavier person" {
  var start = quartet()
  start.roster[1].dollars = 550
  tab = open_with(start)
  tab.click("Acme votes together")
  tab.type("Head count", "3")
  expect ribbon_labels(tab) == ["Ann 47.8% 20.0%", "Acme bloc 43.5% 60.0%", "Dot 8.7% 20.0%"]
  expect tab.is_visible(
    "Acme bloc has less weight than Ann but more power, because it brings 2 people to the head count."
  )
}

test "a lifted bloc is explained even if it's lighter by too little to show" {
  var start = quartet()
  start.roster =
    roster_text.parse("Ann,,0,5001\nBob,Acme,0,2500\nCal,Acme,0,2500\nDot,,0,1000").people
  start.together = ["Acme"]
  start.rules.head_count = 3
  tab = open_with(start)
  expect ribbon_labels(tab) == ["Ann 45.5% 20.0%", "Acme bloc 45.5% 60.0%", "Dot 9.1% 20.0%"]
  expect tab.texts(css("#mismatch .why")) == [
    "Acme bloc has less weight than Ann but more power, because it brings 2 people to the head count. Rounding hides the difference.",
  ]
}

test "a note says that rounding hides the difference, beside the picture and under the bar" {
  list = "Ann,,0,5001\nBob,Acme,0,2000\nCal,Acme,0,2000\nDot,Acme,0,1000\nEve,,0,2000\nFay,,0,2000"
  tab = open_with(by_money(list, head_count: 4))
  tab.click("Acme votes together")
  note = "Acme bloc has less weight than Ann but more power, because it brings 3 people to the head count. Rounding hides the difference."
  expect tab.texts(css(".ribbons .weight .figure"))[..2] == ["35.7%", "35.7%"]
  expect tab.texts(css("#mismatch .why")) == [note]
  expect tab.texts(css(".draft .together .lift")) == [note]
}

test "a note says so too if it's the powers that round to the same figure" {
  // The bloc is decisive 701 times, and P11 697 times.
  dollars = [7, 3, 8, 14, 3, 10, 16, 30, 19, 7, 2, 11, 26, 3]
  lines = List.filled_by(14, at => "P{at},{if at < 2 { "Acme" } else { "" }},0,{dollars[at]}")
  tab = open_with(by_money(lines.join("\n"), head_count: 6))
  tab.click("Acme votes together")
  expect ribbon_labels(tab).has("P11 6.9% 6.9%") and ribbon_labels(tab).has("Acme bloc 6.3% 6.9%")
  expect tab.texts(css("#mismatch .why")) == [
    "Acme bloc has less weight than P11 but more power, because it brings 2 people to the head count. Rounding hides the difference.",
  ]
}

test "as a heavier voter pulls away from a bloc, the note blames rounding just while they look equal" {
  set_time_limit(120s)
  ann = each(5001, 5004, 5005, 5008, 5012, 5100)
  tab = open_with(by_money("Ann,,0,{ann}\nB,Acme,0,2500\nC,Acme,0,2500\nD,,0,1000", head_count: 3))
  tab.click("Acme votes together")
  weights = tab.texts(css(".ribbons .weight .figure"))
  for note in ["#mismatch .why", ".draft .together .lift"] {
    expect tab.texts(css(note)).map(text => text.ends_with(" Rounding hides the difference."))
      == [weights[0] == weights[1]]
  }
}

test "every lifted bloc is explained, and none is without a head count" {
  var start = quartet()
  start.roster = roster_text.parse(
    "Ann,,0,40\nB,Bolt,0,16\nC,Bolt,0,16\nD,Acme,0,9\nE,Acme,0,9\nF,Acme,0,10"
  ).people
  start.together = ["Acme", "Bolt"]
  start.rules.head_count = 5
  tab = open_with(start)

  // Five people takes both blocs, and they have the weight without Ann.
  expect ribbon_labels(tab) == ["Ann 40.0% 0%", "Bolt bloc 32.0% 50.0%", "Acme bloc 28.0% 50.0%"]
  expect tab.texts(css("#mismatch .why")) == [
    "Bolt bloc has less weight than Ann but more power, because it brings 2 people to the head count.",
    "Acme bloc has less weight than Ann but more power, because it brings 3 people to the head count.",
  ]

  tab.type("Head count", "0")
  expect tab.count(css("#mismatch .why")) == 0
}

test "changes outlast a reload, and two tabs keep each other's" {
  (first, second) = (open_with(quartet()), open_tab("/"))
  first.type("Head count", "2")
  set_majority(second, :at_least(75))
  first.reload()
  expect readings(first) == ["0%", "0%", "100%", "75%", "2 of 4 people"]
  expect readings(second) == readings(first)
}

test "dragging one slider step by step, even to the end and back, keeps the others' proportion" {
  var start = quartet()
  start.rules.blend = Blend { equal: 20, work: 60, money: 20 }
  tab = open_with(start)
  for percent in 21..=40 { tab.type("Equal votes", "{percent}") }
  expect readings(tab)[..3] == ["40%", "45%", "15%"]
  tab.type("Equal votes", "100")
  tab.type("Equal votes", "20")
  expect readings(tab)[..3] == ["20%", "60%", "20%"]
  tab.type("Money given", "60")
  tab.type("Equal votes", "40")
  expect readings(tab)[..3] == ["40%", "20%", "40%"]
}
