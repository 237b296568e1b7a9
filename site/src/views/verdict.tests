import test_tabs { BrowserTab, css, open_tab, wait }
import ../helpers {
  by_money, link_from, open_group, open_with, paste_list, require_limit, ribbon_labels,
  set_majority, seven_pairs, ticked, two_blocs, verdict_lines,
}
import ../rules/model
import ../rules/requirements { Requirements }

with test_tabs

// The charters are numbered from 1.
fn on_charter(tab: BrowserTab, number: Int) -> List<Text> {
  tab.texts(css(".saved:nth-child({number + 1}) .judgment p"))
}

fn switches(tab: BrowserTab) -> List<Bool> {
  ["Northgate", "Halcyon", "Fernwood"].map(name => tab.is_checked("{name} votes together"))
}

test "the rules that are set and each charter have a verdict, whatever the switches say" {
  tab = open_tab("/")
  if each(false, true) { tab.click("Fernwood votes together") }
  expect verdict_lines(tab) == [
    "Fails your requirements in 8 of 8 line-ups.",
    "With everyone apart, Marta can block alone.",
    "With everyone apart, Wren and Kofi have no say.",
  ]

  expect on_charter(tab, 1) == ["Meets your requirements in all 8 line-ups."]
  expect on_charter(tab, 2) == [
    "Fails your requirements in 7 of 8 line-ups.",
    "With Northgate together, Kofi and Wren have no say.",
  ]

  expect on_charter(tab, 3) == on_charter(tab, 1) and on_charter(tab, 4) == verdict_lines(tab)
  expect tab.count(css("#fair-rules .breach button")) == 2
  expect tab.count(css("#charters .breach button")) == 0
}

test "a limit on power catches a bloc, and is still there after a reload or by a link" {
  tab = open_tab("/")
  set_majority(tab, :at_least(54))
  tab.click("Nobody has over 50% of the power")
  line = "With Halcyon together, Halcyon bloc has over 50% of the power."
  expect on_charter(tab, 3) == ["Fails your requirements in 1 of 8 line-ups.", line]
  tab.reload()
  friend = open_tab(link_from(tab), browser: "friend")
  expect ticked(tab) == (true, true, true, "50") and ticked(friend) == ticked(tab)
  expect verdict_lines(tab) == ["Fails your requirements in 4 of 8 line-ups.", line]
  expect verdict_lines(friend) == verdict_lines(tab)
}

test "Show me sets just that line-up's switches, and brings the main picture into view" {
  tab = open_tab("/")
  tab.resize(each(390, 1280), 800)
  tab.click("Fernwood votes together")
  set_majority(tab, :at_least(54))
  tab.click("Nobody has over 50% of the power")
  expect tab.bounding_box(css(".ribbons")).y < 0.0
  tab.click("Show me")
  wait(1s)
  expect switches(tab) == [false, true, false]
  expect ribbon_labels(tab)[0].starts_with("Halcyon bloc")
    and ribbon_labels(tab)[0].ends_with(" 56.4%")
  expect 0.0 <= tab.bounding_box(css(".ribbons")).y < 100.0
  expect tab.is_focused(css("#picture"))
}

test "Show me switches every bloc off, for a line about everyone apart" {
  tab = open_tab("/")
  tab.click("Northgate votes together")
  tab.click(css(".breach:last-child button"))
  expect switches(tab) == [false, false, false]
}

test "two blocs can do harm that neither does alone" {
  expect verdict_lines(open_with(by_money(two_blocs))) == [
    "Fails your requirements in 1 of 4 line-ups.",
    "With Acme and Bolt each together, Fay has no say.",
  ]
}

test "exactly the limit is allowed" {
  tab = open_with(by_money("Ann\nBob\nCal\nDot"))
  tab.type("Equal votes", "100")
  require_limit(tab, 25)
  expect verdict_lines(tab) == ["Meets your requirements."]
  require_limit(tab, 24)
  expect verdict_lines(tab) == [
    "Fails your requirements.",
    "With everyone apart, Ann, Bob, Cal and Dot have over 24% of the power.",
  ]
}

test "with nothing required, there's no verdict anywhere" {
  tab = open_tab("/")
  tab.click("Nobody can block alone")
  expect tab.count(css(".judgment")) == 5
  tab.click("Every vote matters")
  expect tab.count(css(".judgment")) == 0
  tab.click("Nobody has over 50% of the power")
  expect tab.count(css(".judgment")) == 5
}

test "a head count that means everyone gives everyone a veto" {
  tab = open_tab("/")
  tab.type("Head count", "7")
  paste_list(tab, "Ann\nBob\nCal\nDot")
  expect verdict_lines(tab)
    == ["Fails your requirements.", "With everyone apart, Ann, Bob, Cal and Dot can block alone."]
}

test "seven employers give 128 line-ups" {
  tab = open_tab("/")
  paste_list(tab, seven_pairs())
  require_limit(tab, 20)
  expect verdict_lines(tab) == [
    "Fails your requirements in 96 of 128 line-ups.",
    "With E6 together, E6 bloc has over 20% of the power.",
  ]
}

test "for fourteen people, the verdict on the page is the model's" {
  set_time_limit(120s)
  groups = [model.at_the_limits(:more_than_half, head_count: 0, blocs: 1)].list()
    + List.filled_by(5, seed => model.draw_group(u64(seed), 14))
  group = groups[each(0..6)]
  tab = open_group(group)
  require_limit(tab, 25)
  expect verdict_lines(tab) == group.verdict(Requirements { power_limit: true, limit: 25 })
}
