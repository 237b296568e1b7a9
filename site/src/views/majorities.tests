import test_tabs { css, open_tab }
import ../helpers { by_money, column_at, open_group, open_with, quartet, readings }
import ../rules/charter { Rules, majorities }
import ../rules/model { Group, Standing }
import ../wording

with test_tabs

test "the chart says which majorities avoid both a veto and a wasted vote" {
  // Ann has a veto past 60%. From 81% to 90% the other three are needed, and are enough.
  tab = open_with(quartet())
  expect tab.texts(css(".advice"))
    == ["Nobody has a veto and every vote matters with a majority from over half to 60%."]
  expect tab.count(css(".stop .has-veto")) == 41 and tab.count(css(".stop .wasteful")) == 10
  expect tab.attribute(css(column_at(:at_least(90))), "data-tip")
    == "At 90%. Veto: Ann, Bob and Cal. No say: Dot."
  tab.click("Acme votes together")
  expect tab.texts(css(".advice")) == [
    "With these weights and this head count, every majority gives someone a veto or leaves someone with no say.",
  ]
}

test "a layer is as thick as its voter's power at each majority" {
  tab = open_with(quartet())
  ann = tab.attribute(css(".chart path:first-child"), "d") else ""
  for bottom_edge in ["V41.7H0", "V41.7H10", "V50.0H11", "V33.3H41", "V25.0H51"] {
    expect ann.contains(bottom_edge)
  }

  expect tab.texts(css(".chart .names span")) == ["Ann", "Bob", "Cal", "Dot"]
  expect tab.attribute(css(".chart .names span", text: "Bob"), "style") == "top: 37.5%;"
}

test "pressing a column sets its majority" {
  tab = open_with(quartet())
  tab.click(css(column_at(:at_least(75))))
  expect readings(tab)[3] == "75%"
  expect tab.texts(css(".stop.chosen .tick")) == ["75%"]
}

fn names(voters: [Standing]) -> Text {
  if voters.is_empty() { "nobody" } else { wording.listed(voters.map(voter => voter.name)) }
}

// Both groups have a bloc and a head count, and the second asks for more heads than there are.
test "every column's names, strips and layers are the model's" {
  set_time_limit(120s)
  var group = model.draw_group(0, 14)
  group.rules.head_count = 9
  group.together = ["Acme", "Cove"]
  if each(false, true) { group.people.truncate(8) }
  tab = open_group(group)
  order = tab.texts(css(".ribbons .name"))

  // The top edge of the third layer lies under the first two voters' power.
  var edge = ""
  for at, majority in majorities {
    standings = Group { ..group, rules: Rules { ..group.rules, majority } }.standings()
      .sorted_by(voter => order.find(voter.name) else panic("a voter isn't shown"))
    (blockers, powerless) =
      (standings.filter(it => it.blocks_alone), standings.filter(it => it.never_matters))
    column = ".stop:nth-child({at + 1})"
    expect tab.attribute(css(column), "data-tip")
      == "At {wording.majority(majority)}. Veto: {names(blockers)}. No say: {names(powerless)}."
    expect tab.count(css("{column} .has-veto")) == Int(not blockers.is_empty())
    expect tab.count(css("{column} .wasteful")) == Int(not powerless.is_empty())
    above =
      100.0 * F64(standings[..2].sum(it => it.decisive)) / F64(standings.sum(it => it.decisive))
    edge.add("V{above.to_fixed(1)}H{at + 1}")
  }

  expect (tab.attribute(css(".chart path:nth-child(3)"), "d") else "").contains(edge)
}

test "a majority can waste a vote without giving anyone a veto" {
  // Any two of the first three have over half, and one of them with Dot never does.
  var start = quartet()
  for at, dollars in [300, 300, 10, 300] { start.roster[at].dollars = dollars }
  tab = open_with(start)
  expect tab.attribute(css(".stop:first-child"), "data-tip")
    == "At over half. Veto: nobody. No say: Dot."
  expect tab.count(css(".stop:first-child .wasteful")) == 1
  expect tab.count(css(".stop:first-child .has-veto")) == 0
  expect tab.texts(css(".findings section > .why")) == [
    "Any one voter can be outvoted by the rest.",
    "However the others vote, the result is already settled.",
  ]
}

test "the chart explains a bloc that's lifted at other majorities than the chosen one" {
  list = "Ann,,0,35\nBob,Acme,0,10\nCal,Acme,0,10\nDot,Acme,0,10\nEve,,0,5\nFay,,0,5"
  tab = open_with(by_money(list, majority: :two_thirds, head_count: 4))
  tab.click("Acme votes together")
  note = "With a majority from over half to 53%, Acme bloc has more power than a heavier voter, because it brings 3 people to the head count."
  expect tab.count(css("#mismatch .why")) == 0
  expect tab.texts(css("#majorities .lift")) == [note] and tab.is_visible(note)
  tab.type("Head count", "0")
  expect tab.count(css("#majorities .lift")) == 0
}

test "the chart explains the example's Fernwood bloc" {
  tab = open_tab("/")
  tab.type("Head count", "7")
  tab.click("Fernwood votes together")
  expect tab.texts(css("#majorities .lift")) == [
    "With a majority from over half to 61%, Fernwood bloc has more power than a heavier voter, because it brings 3 people to the head count.",
  ]
}

// Such as "from over half to 55%, or of 60%", given a flag for each majority.
fn ranges_of(flags: [Bool]) -> Text {
  var text = ""
  for at, majority in majorities {
    if not flags[at] { continue }
    (is_first, is_last) = (at == 0 or not flags[at - 1], flags.get(at + 1) != true)
    if is_first and not text.is_empty() { text.add(", or ") }
    if is_first {
      text.add("{if is_last { "of" } else { "from" }} {wording.majority(majority)}")
    }

    if is_last and not is_first { text.add(" to {wording.majority(majority)}") }
  }

  text
}

// Among these groups are no lifted bloc, two of them, a lone majority and several ranges.
test "the chart has a note for just the blocs and the majorities that the model finds lifted" {
  set_time_limit(120s)
  var group = model.draw_group(each(0, 43, 60, 91, 137, 140), 9)
  group.together = ["Acme", "Bolt", "Cove"]
  group.rules.head_count = 5
  lifted = majorities.map(majority => {
    Group { ..group, rules: Rules { ..group.rules, majority } }.lifted()
  })

  (tab, standings) = (open_group(group), group.standings())
  var notes = List<Text>()
  for name in tab.texts(css(".ribbons .name")) {
    ranges = ranges_of(lifted.map(column => column.has(name)))
    if ranges.is_empty() { continue }
    voter = standings.first_where(it => it.name == name) else panic("a voter is made up")
    notes.push(
      "With a majority {ranges}, {name} has more power than a heavier voter, because it brings {voter.members.size} people to the head count."
    )
  }

  expect tab.texts(css("#majorities .lift")) == notes
}
