import test_tabs { BrowserTab, css, open_tab, wait }
import ../helpers {
  by_money, enter_limit, limit_field, open_with, paste_list, readings, require_limit, save_as,
  set_majority, seven_pairs, stored_plan, two_blocs, verdict_lines, whole_box,
}

with test_tabs

const find = "Find the nearest rules"
const none_found = "None of the rules tried meet your requirements."
const four_heads = "Weight is 100% money. Passing takes over half of it, and at least 4 people."

fn answer(tab: BrowserTab) -> List<Text> { tab.texts(css(".answer p")) }

fn run_search(tab: BrowserTab) -> List<Text> {
  tab.click(find)
  wait(1s)
  answer(tab)
}

test "using the rules that were found changes only the rules, and can be undone" {
  tab = open_tab("/")
  tab.click("Fernwood votes together")
  var expected = stored_plan(tab)
  expect run_search(tab)
    == ["Weight is 10% equal, 45% work and 45% money. Passing takes at least 54% of it."]
  expect stored_plan(tab) == expected
  tab.click("Use these rules")
  expected.rules.majority = :at_least(54)
  expect stored_plan(tab) == expected and answer(tab).is_empty()
  expect verdict_lines(tab) == ["Meets your requirements in all 8 line-ups."]
  expect run_search(tab) == ["Your rules already meet your requirements."]
  expect not tab.is_visible("Use these rules")
  tab.click("Undo")
  expect readings(tab)[3] == "two thirds" and answer(tab).is_empty()
}

test "each part can be kept, until a reload" {
  tab = open_tab("/")
  tab.click("Keep the majority")
  expect run_search(tab) == ["Weight is 100% equal. Passing takes at least two thirds of it."]
  tab.click("Keep the blend")
  expect run_search(tab) == [
    none_found,
    "The search tried only your blend, with only your majority, and with your head count and every one from none to everyone.",
  ]

  tab.reload()
  require_limit(tab, 40)
  tab.click("Keep the head count")
  expect run_search(tab) == ["Weight is 80% equal and 20% work. Passing takes at least 64% of it."]
}

test "a search that finds nothing says what it tried" {
  tab = open_with(by_money("Ann\nBob\nCal\nDot"))
  tab.type("Equal votes", "100")
  require_limit(tab, 24)
  expect run_search(tab) == [
    none_found,
    "The search tried your blend and every blend in multiples of 5%, with every majority, and with your head count and every one from none to everyone.",
  ]

  expect not tab.is_visible("Use these rules")
}

test "a head count that means everyone is lowered, unless it's kept" {
  tab = open_tab("/")
  tab.type("Head count", "7")
  paste_list(tab, "Ann\nBob\nCal\nDot")
  expect run_search(tab) == [
    "Weight is 10% equal, 45% work and 45% money. Passing takes at least two thirds of it, and at least 3 people.",
  ]

  tab.click("Keep the head count")
  expect run_search(tab) == [
    none_found,
    "The search tried your blend and every blend in multiples of 5%, with every majority, and with only your head count.",
  ]
}

test "with nothing required, the search can't be started" {
  tab = open_tab("/")
  tab.click("Nobody can block alone")
  expect not tab.is_disabled(find)
  tab.click("Every vote matters")
  expect tab.is_disabled(find)
}

// Starts a search, and perhaps waits for its answer.
fn start_search(is_finished: Bool) -> BrowserTab {
  tab = open_with(by_money(two_blocs))
  tab.click(find)
  expect answer(tab) == ["Looking for the nearest rules…"]
  if is_finished {
    wait(1s)
    expect answer(tab) == [four_heads]
  }

  tab
}

test "an answer or a search is dropped when this tab or another changes what was asked" {
  set_time_limit(120s)
  other = open_with(by_money(two_blocs))
  tab = start_search(is_finished: each(false, true))
  changer = if each(false, true) { other } else { tab }
  match each(0..5) {
    0 => changer.click("Remove Eve")
    1 => set_majority(changer, :at_least(51))
    2 => changer.click("Nobody can block alone")
    3 => changer.click(whole_box)
    else => enter_limit(changer, "60")
  }

  expect answer(tab).is_empty()
  wait(1s)
  expect answer(tab).is_empty() and not tab.is_visible("Use these rules")
}

test "changing what's kept drops an answer or a search, even if it's changed back" {
  tab = start_search(is_finished: each(false, true))
  part = each("Keep the blend", "Keep the majority", "Keep the head count")
  tab.click(part)
  expect answer(tab).is_empty()
  tab.click(part)
  wait(1s)
  expect answer(tab).is_empty()
  expect run_search(tab) == [four_heads]
}

test "the switches and the charters leave an answer or a search alone" {
  tab = start_search(is_finished: each(false, true))
  tab.click("Acme votes together")
  tab.click("Show me")
  save_as(open_tab("/"), "Theirs")
  wait(1s)
  expect answer(tab) == [four_heads]
}

test "the page searches for fourteen founders" {
  set_time_limit(120s)
  tab = open_tab("/")
  paste_list(tab, seven_pairs())
  require_limit(tab, 20)
  expect run_search(tab) == [
    "Weight is 10% equal, 45% work and 45% money. Passing takes at least two thirds of it, and at least 11 people.",
  ]

  require_limit(tab, 14)
  expect run_search(tab)[0] == none_found
  paste_list(tab, seven_pairs(has_employers: false))
  require_limit(tab, 7)
  expect run_search(tab)[0] == none_found
}

test "a limit that's still being typed is used by a press on the search, though the verdict grows" {
  set_time_limit(120s)
  tab = open_tab("/")
  tab.resize(each(390, 1280), 1200)
  tab.click("Nobody has over 50% of the power")
  tab.type(limit_field, "35")
  tab.point_at(find, 20.0, 4.0)
  tab.pointer_down()
  wait(100ms)
  tab.pointer_up()
  wait(1s)
  expect answer(tab) == [
    "Weight is 20% equal, 10% work and 70% money. Passing takes at least 55% of it, and at least 8 people.",
  ]
}

test "verdicts and an answer fit a phone, even with the longest names" {
  set_time_limit(120s)
  tab = open_tab("/")
  long = "W".repeat(22)
  paste_list(tab, seven_pairs().replace("P", long).replace("E", long))
  require_limit(tab, 20)
  tab.resize(360, 740)
  expect run_search(tab).size == 1 and verdict_lines(tab).size == 2
  expect not tab.overflows_horizontally(css("html"))
  expect not tab.overflows_horizontally(css("#fair-rules"))
}
