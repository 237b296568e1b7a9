// What the page tests share.
import json
import test_tabs { BrowserTab, css }
import ./rules/charter { Blend, Majority, Rules }
import ./rules/founders { Founder }
import ./rules/game { Heads }
import ./rules/model { Group }
import ./rules/plan { Plan }
import ./rules/roster_text

// Four people whose coalitions can be counted by hand. By money alone they have 40, 30, 20 and 10
// percent of the weight, and by work alone the reverse. They aren't listed in either order.
pub fn quartet() -> Plan {
  Plan {
    together: [],
    charters: [],
    roster: [
      Founder { name: "Cal", employer: "Acme", hours: 30, dollars: 200 },
      Founder { name: "Ann", hours: 10, dollars: 400 },
      Founder { name: "Dot", hours: 40, dollars: 100 },
      Founder { name: "Bob", employer: "Acme", hours: 20, dollars: 300 },
    ],
    rules: Rules {
      blend: Blend { equal: 0, work: 0, money: 100 },
      majority: :more_than_half,
      head_count: 0,
    },
  }
}

// The founders in this list, weighted by money alone.
pub fn by_money(list: Str, majority: Majority = :more_than_half, head_count: Heads = 0) -> Plan {
  rules = Rules { ..quartet().rules, majority, head_count }
  Plan { ..quartet(), roster: roster_text.parse(list).people, rules }
}

pub const whole_box = "Use whole votes"
pub const the_four = "Ann,Acme,0,400\nBob,Acme,0,300\nCal,,0,200\nDot,,0,100"

// The founders in this list, weighted by money alone, with whole votes ticked.
pub fn open_in_whole_votes(list: Str) -> BrowserTab {
  tab = open_with(by_money(list))
  tab.click(whole_box)
  tab
}

pub fn open_with(start: Plan, browser: Str = "tab") -> BrowserTab {
  tab = test_tabs.open_tab("/", browser: browser)
  tab.store(:local, "plan", json.encode(start))
  tab.reload()
  tab
}

pub fn stored_plan(tab: BrowserTab) -> Plan {
  json.decode<Plan>(tab.stored(:local, "plan") else panic("nothing is saved"))
}

pub fn open_on_touch_screen(width: Int = 390) -> BrowserTab {
  tab = test_tabs.open_blank_tab()
  tab.add_touch_screen()
  tab.resize(width, 800)
  tab.visit("/")
  tab
}

pub fn open_group(group: Group) -> BrowserTab {
  open_with(Plan {
    roster: group.people,
    rules: group.rules,
    together: group.together,
    charters: [],
  })
}

// Each voter in the main picture, as their name, their weight and their power.
pub fn ribbon_labels(tab: BrowserTab) -> List<Text> {
  names = tab.texts(css(".ribbons .name"))
  weights = tab.texts(css(".ribbons .weight .figure"))
  powers = tab.texts(css(".ribbons .power .figure"))
  List.filled_by(names.size, at => "{names[at]} {weights[at]} {powers[at]}")
}

// Who can block alone, and whose vote never matters.
pub fn named(tab: BrowserTab) -> List<Text> { tab.texts(css(".findings .names")) }

// What the sliders say: the three parts of the blend, the majority and the head count.
pub fn readings(tab: BrowserTab) -> List<Text> { tab.texts(css(".slider strong")) }

pub const example_readings: List<Text> = ["10%", "45%", "45%", "two thirds", "none"]

// One column of the table of founders. They're numbered from 1.
pub fn column_texts(tab: BrowserTab, number: Int) -> List<Text> {
  tab.texts(css("#founders tbody td:nth-child({number})"))
}

pub fn messages(tab: BrowserTab) -> List<Text> { tab.texts(css(".toast > span")) }

pub fn saved_names(tab: BrowserTab) -> List<Text> { tab.texts(css(".saved h3 .title")) }

pub fn set_majority(tab: BrowserTab, majority: Majority) {
  tab.type("Majority of the weight", "{majority.position()}")
}

// The selector of the chart's column for this majority.
pub fn column_at(majority: Majority) -> Text { ".stop:nth-child({majority.position() + 1})" }

pub fn start_over(tab: BrowserTab) {
  tab.click("Start over")
  tab.click("Use the example")
}

// The founder's form has to be open. Leaving the field closes its suggestions.
pub fn type_employer(tab: BrowserTab, employer: Str) {
  tab.type(css("dialog [role=combobox]"), employer)
  tab.press("tab")
}

pub fn add_founder(tab: BrowserTab, name: Str, dollars: Str = "") {
  tab.click("Add a founder")
  tab.type("Name", name)
  tab.type("Dollars given", dollars)
  tab.click("Save founder")
}

pub fn edit_field(tab: BrowserTab, name: Str, field: Str, text: Str) {
  tab.click("Edit {name}")
  tab.type(field, text)
  tab.click("Save founder")
}

pub fn switch_vote(tab: BrowserTab, name: Str) { tab.click(css(".vote .name", text: name)) }

pub fn paste_list(tab: BrowserTab, list: Str) {
  tab.click("Type or paste a list")
  tab.type("Founders, one to a line", list)
  tab.click("Use this list")
}

pub fn save_as(tab: BrowserTab, name: Str) {
  tab.type("Charter’s name", name)
  tab.press("enter")
}

pub fn link_from(tab: BrowserTab) -> Text {
  tab.click("Copy link")
  link = tab.copied() else panic("nothing was copied")
  (_, fragment) = link.cut('#')
  "/#{fragment else ""}"
}

pub const limit_field = "Limit on power, in percent"

// Which of the three requirements are ticked, and what the limit's field holds.
pub fn ticked(tab: BrowserTab) -> (Bool, Bool, Bool, Text) {
  limit = tab.value(limit_field)
  (
    tab.is_checked("Nobody can block alone"),
    tab.is_checked("Every vote matters"),
    tab.is_checked("Nobody has over {limit}% of the power"),
    limit,
  )
}

pub fn enter_limit(tab: BrowserTab, entry: Str) {
  tab.type(limit_field, entry)
  tab.press("enter")
}

// Sets the limit, and ticks it if it isn't ticked.
pub fn require_limit(tab: BrowserTab, limit: Int) {
  enter_limit(tab, "{limit}")
  if not ticked(tab).2 { tab.click("Nobody has over {limit}% of the power") }
}

// The verdict on the rules that are set, and the lines under it.
pub fn verdict_lines(tab: BrowserTab) -> List<Text> { tab.texts(css("#fair-rules .judgment p")) }

pub const two_blocs =
  "Ann,Acme,0,10\nBob,Acme,0,10\nCal,Bolt,0,10\nDot,Bolt,0,10\nEve,,0,20\nFay,,0,10"

// Fourteen founders, each of whom has done and given more than the last.
pub fn seven_pairs(has_employers: Bool = true) -> Text {
  var list = ""
  for i in 1..=14 {
    employer = if has_employers { "E{(i + 1) / 2}" } else { "" }
    list.add("P{i},{employer},{100 * i},{100 * i * i}\n")
  }

  list
}
