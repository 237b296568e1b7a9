import test_tabs { css, open_tab, wait }
import ./rules/founders { Founder }
import ./rules/model { Group, Standing }
import ./helpers {
  column_texts, named, open_group, open_with, paste_list, quartet, ribbon_labels, verdict_lines,
}

with test_tabs

test "the example in README.md runs as it's shown" {
  tab = open_tab("/")
  paste_list(tab, "Ann,,100,4500\nBob,,300,2500\nCal,,200,2500\nDot,,400,500")
  tab.type("Money given", "100")
  expect ribbon_labels(tab)
    == ["Ann 45.0% 60.0%", "Bob 25.0% 20.0%", "Cal 25.0% 20.0%", "Dot 5.0% 0%"]
  expect column_texts(tab, 6) == ["6", "2", "2", "0"] and named(tab) == ["Ann", "Dot"]
  expect verdict_lines(tab)[0] == "Fails your requirements."
  tab.click("Find the nearest rules")
  wait(1s)
  expect tab.is_visible("Weight is 100% money. Passing takes at least 55% of it.")
  tab.click("Use these rules")
  expect verdict_lines(tab) == ["Meets your requirements."]
  expect column_texts(tab, 7) == ["41.7%", "25.0%", "25.0%", "8.3%"]
}

test "the picture lists each voter's weight and power, heaviest first" {
  // Ann is decisive in five coalitions, Bob and Cal in three each, and Dot in one.
  expect ribbon_labels(open_with(quartet()))
    == ["Ann 40.0% 41.7%", "Bob 30.0% 25.0%", "Cal 20.0% 25.0%", "Dot 10.0% 8.3%"]
}

test "a ribbon starts as thick as the weight, and ends as thick as the power" {
  // The bands share 424 pixels, so 40% is 169.6 and 41.7% is 176.8.
  expect open_with(quartet()).attribute(css(".ribbons li:first-child path"), "d")
    == "M0 9.5 C50 9.5 50 9.5 100 9.5 L100 186.3 C50 186.3 50 179.1 0 179.1 Z"
}

test "labels sit at the middle of their bands, and colleagues share a color" {
  tab = open_with(quartet())
  expect tab.attribute(css(".ribbons li:first-child .label.weight"), "style") == "top: 94.3px;"
  expect tab.attribute(css(".ribbons li:first-child .label.power"), "style") == "top: 97.904px;"
  expect tab.texts(css(".ribbons .tone-1 .name")) == ["Bob", "Cal"]
}

test "a ribbon's ends are as tall as its weight and its power" {
  // Bob has 30% of the 424 pixels on the left, and 25% on the right.
  tab = open_with(quartet())
  expect tab.attribute(css(".ribbons li:nth-child(2) .end.weight"), "style")
    == "top: 198.1px; height: 127.2px;"
  expect tab.attribute(css(".ribbons li:nth-child(2) .end.power"), "style")
    == "top: 205.308px; height: 106px;"
}

test "the widest gap can be a loss" {
  tab = open_with(quartet())
  tab.click("Acme votes together")
  expect tab.texts(css("#mismatch p")) == ["Ann has 40.0% of the weight and 20.0% of the power."]
}

test "the example opens with a veto and two wasted votes" {
  tab = open_tab("/")
  expect ribbon_labels(tab)[0] == "Marta 33.6% 48.7%"
  expect tab.texts(css(".ribbons .mark")) == ["veto", "no say", "no say"]
}

test "whoever can block alone or never matters is named" {
  tab = open_tab("/")
  expect named(tab) == ["Marta", "Wren and Kofi"]
  expect tab.texts(css("#mismatch p")) == ["Dev has 30.5% of the weight and 48.3% of the power."]
}

test "rules with no extremes name nobody" {
  tab = open_with(quartet())
  expect named(tab) == ["Nobody", "Nobody"]
  expect tab.texts(css("#checked"))
    == ["All 16 possible coalitions are counted, and 7 of them can pass a proposal."]
}

test "a bloc's members are named with it" {
  var start = quartet()
  start.together = ["Acme"]
  expect named(open_with(start)) == ["Acme bloc (Cal, Bob)", "Nobody"]
}

test "a founder who's alone holds all the power" {
  var start = quartet()
  start.roster = start.roster[..1].list()
  tab = open_with(start)
  expect ribbon_labels(tab) == ["Cal 100% 100%"]
  expect tab.texts(css(".ribbons .mark")) == ["rules alone"]
  expect tab.is_visible("Cal can also pass any proposal alone.")
  expect tab.is_visible("Everyone’s power is within a point of their weight.")
}

test "a ruler among several is named, and everyone else has no say" {
  var start = quartet()
  start.roster[2].dollars = 901
  tab = open_with(start)
  expect named(tab) == ["Dot", "Ann, Bob and Cal"]
  expect tab.is_visible("Dot can also pass any proposal alone.")

  // With exactly half, Dot can only block.
  start.roster[2].dollars = 900
  expect open_with(start).texts(css("#blockers p"))
    == ["Dot", "Without that vote nothing passes, even if everyone else agrees."]
}

// The names in a list such as "Ann, Acme bloc (Cal, Bob) and Dot", in alphabetical order.
fn names_in(list: Str) -> List<Text> {
  if list == "Nobody" { return [] }
  parts = list.replace(" and ", ", ").replace(" (", ", ").replace(")", "")
  parts.split_text(", ").list().map(name => Text(name)).sorted()
}

fn names_of(voters: [Standing], group: Group) -> List<Text> {
  people = voters.flat_map(voter => voter.members.map(member => group.people[member].name))
  (people + voters.filter(voter => voter.members.size > 1).map(bloc => bloc.name)).sorted()
}

// The rules' own tests run as native code. This runs the page's JavaScript, where a sum that's
// too large for a browser's own numbers could come out differently.
test "for fourteen people, the figures and the names on the page are the model's" {
  set_time_limit(120s)
  groups = [
    model.at_the_limits(:more_than_half, head_count: 0, blocs: 0),
    model.at_the_limits(:two_thirds, head_count: 10, blocs: 1),
    model.at_the_limits(:at_least(93), head_count: 8, blocs: 2),
  ].list() + List.filled_by(12, seed => model.draw_group(u64(seed), 14))

  group = groups[each(0..15)]
  (tab, voters) = (open_group(group), group.standings())
  expect ribbon_labels(tab).sorted()
    == voters.map(voter => "{voter.name} {voter.weight} {voter.power}").sorted()
  expect names_in(named(tab)[0]) == names_of(voters.filter(voter => voter.blocks_alone), group)
  expect names_in(named(tab)[1]) == names_of(voters.filter(voter => voter.never_matters), group)
}

test "the page fits a phone, even with the longest names" {
  var start = quartet()
  start.roster = List.filled_by(6, at => Founder {
    name: "{"W".repeat(23)}{at}",
    employer: "M".repeat(24),
    hours: 20_000,
    dollars: 200_000 * at,
  })

  tab = open_with(start)
  tab.resize(360, 740)
  expect not tab.overflows_horizontally(css("html"))
  expect tab.count(css(".glance .staff")) == 5
  expect tab.texts(css(".glance dd")) == ["nobody", "{"W".repeat(23)}0"]
}

test "no run of presses and entries makes the page panic" {
  set_time_limit(3m)
  tab = open_with(quartet())
  for _ in 0..150 {
    tab.run_random_steps(1)

    // If a reload at the foot of the page leaves it shorter, Stet holds the scroll there until
    // someone uses a key, the wheel or the scroll bar. A test scrolls with none of those, so its
    // click would miss.
    tab.press("shift")
  }
}
