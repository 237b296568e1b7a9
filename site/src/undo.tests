import json
import random
import test_tabs { BrowserTab, css, open_tab, wait }
import ./helpers {
  by_money, column_at, enter_limit, link_from, messages, open_with, paste_list, quartet, readings,
  save_as, saved_names, set_majority, start_over, stored_plan, two_blocs,
}
import ./rules/charter { Charter, Majority }
import ./rules/plan { Plan }

with test_tabs

test "a deleted charter can be brought back, but not over a later change" {
  tab = open_with(quartet())
  save_as(tab, "One")
  tab.click("Delete One")
  expect saved_names(tab).is_empty()
  tab.click("Undo")
  expect saved_names(tab) == ["One"]
  tab.click("Delete One")
  tab.type("Head count", "2")
  expect not tab.is_visible("Undo")
}

test "Undo can't erase another tab's work" {
  (first, second) = (open_tab("/"), open_tab("/"))
  first.click("Delete First draft")
  expect first.is_visible("Undo")
  save_as(second, "Theirs")
  expect not first.is_visible("Undo") and saved_names(first)[0] == "Theirs"
}

test "Undo has one step" {
  tab = open_tab("/")
  tab.click("Delete Double majority")
  tab.click("Delete First draft")
  expect messages(tab) == ["Deleted “First draft”."]
  tab.click("Undo")
  expect saved_names(tab) == ["One person, one vote", "Those who do, decide", "First draft"]
  expect not tab.is_visible("Undo")
}

// The example, with an unsaved majority of 55%.
fn open_draft() -> BrowserTab {
  tab = open_tab("/")
  set_majority(tab, :at_least(55))
  tab
}

test "a double click on Use doesn't lose the draft" {
  tab = open_draft()
  tab.double_click("Use Double majority")
  tab.click("Undo")
  expect readings(tab) == ["10%", "45%", "45%", "55%", "none"]
}

test "a second press neither shortens Undo's ten seconds nor starts them again" {
  tab = open_draft()
  tab.click("Use Double majority")
  wait(6s)
  tab.click("Use Double majority")
  wait(3s)
  expect tab.is_visible("Undo")
  wait(2s)
  expect not tab.is_visible("Undo")
}

fn press_column(tab: BrowserTab, majority: Majority) { tab.click(css(column_at(majority))) }

fn save_unchanged(tab: BrowserTab, name: Str) {
  tab.click("Edit {name}")
  tab.click("Save founder")
}

test "a deleted charter can be brought back after a press that changes nothing" {
  tab = open_tab("/")
  tab.click("Delete Double majority")
  match each("charter", "column", "founder") {
    "charter" => tab.click("Use First draft")
    "column" => press_column(tab, :two_thirds)
    else => save_unchanged(tab, "Marta")
  }

  tab.click("Undo")
  expect saved_names(tab).has("Double majority")
  tab.click("Delete Double majority")
  press_column(tab, :at_least(60))
  expect readings(tab)[3] == "60%" and not tab.is_visible("Undo")
}

test "opening a link twice doesn't lose the founders that it replaced" {
  link = link_from(open_tab("/", browser: "friend"))
  tab = open_tab("/")
  paste_list(tab, "Ann\nBob\nCal")
  tab.visit(link)
  tab.click("Open it")
  tab.visit(link)
  tab.click("Undo")
  expect tab.texts(css(".ribbons .name")) == ["Ann", "Bob", "Cal"]
}

// Each of these changes the plan or leaves it as it was, depending on what came before.
type Press =
  | use_charter
  | save_charter
  | column
  | other_column
  | founder
  | list
  | other_list
  | limit
  | show_me
  | switch_bloc
  | start_over
  | link
  | copy_link

// Both blocs are switched on, as "Show me" would have them, but in another order and spelling.
fn start() -> Plan {
  founded = by_money(two_blocs)
  Plan {
    ..founded,
    together: ["Bolt", "ACME"],
    charters: ["Kept", "Spare"].map(name => Charter { name, rules: founded.rules }),
  }
}

fn click_if_there(tab: BrowserTab, target: Str) {
  if tab.count(target) == 1 { tab.click(target) }
}

fn Press.make(self, tab: BrowserTab) {
  match self {
    :use_charter => click_if_there(tab, "Use Kept")
    :save_charter => save_as(tab, "Kept")
    :column => press_column(tab, :more_than_half)
    :other_column => press_column(tab, :two_thirds)
    :founder => save_unchanged(tab, plan_as_seen(tab).roster[0].name)
    :list => paste_list(tab, two_blocs)
    :other_list => paste_list(tab, "Ann\nBob")
    :limit => enter_limit(tab, "050")
    :show_me => click_if_there(tab, css("#fair-rules .breach:last-child button"))
    :switch_bloc => click_if_there(tab, "Acme votes together")
    :start_over => start_over(tab)
    :link => {
      shared = Plan { ..start(), together: ["Acme", "Bolt"], charters: [] }
      tab.visit("/#plan={json.encode(shared).percent_encode()}")
      click_if_there(tab, "Open it")
    }
    :copy_link => tab.click("Copy link")
  }
}

// The plan as a person knows it, with its blocs as their switches show them.
fn plan_as_seen(tab: BrowserTab) -> Plan {
  Plan { ..stored_plan(tab), together: tab.texts(css(".bloc:has(:checked) .employer")) }
}

// The messages that have an Undo beside them.
fn offers(tab: BrowserTab) -> List<Text> {
  tab.texts(css(".toast:has(button:not(.toast-dismiss)) > span"))
}

// Deletes a charter, and makes these presses, each in the same tab or another.
fn check_undo(presses: [(Press, Bool)]) {
  (tab, other) = (open_with(start()), open_tab("/"))
  var undone = plan_as_seen(tab)
  tab.click("Delete Spare")
  expect offers(tab) == ["Deleted “Spare”."]
  for (press, is_elsewhere) in presses {
    (before, offered) = (plan_as_seen(tab), offers(tab))
    press.make(if is_elsewhere { other } else { tab })
    if plan_as_seen(tab) == before {
      expect offers(tab) == offered
    } else {
      expect offers(tab).size <= Int(not is_elsewhere)
      undone = before
    }
  }

  // Undo takes back the last change, and nothing else.
  if not offers(tab).is_empty() {
    tab.click("Undo")
    expect plan_as_seen(tab) == undone
  }
}

test "any press, made twice in any tab, withdraws Undo just if it changes the plan" {
  set_time_limit(120s)
  check_undo(List.filled(2, (Press.all[each(0..Press.all.size)], each(false, true))))
}

test "drawn runs of presses withdraw Undo just if they change the plan" {
  set_time_limit(120s)
  var draw = random.new(u64(each(0..12)))
  check_undo(List.filled_by(8, _ => (Press.all[draw.below(Press.all.size)], draw.below(4) == 0)))
}

test "Undo outlasts another tab's saving the same plan in other words, but not its own closing" {
  tab = open_tab("/")
  tab.click("Delete Double majority")
  tab.store(:local, "plan", " {tab.stored(:local, "plan") else ""}")
  expect tab.is_visible("Undo")
  if each(false, true) { tab.click("Dismiss") } else { tab.reload() }
  expect not tab.is_visible("Undo")
}
