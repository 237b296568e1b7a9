import test_tabs { css, open_tab }
import ../helpers {
  add_founder, column_texts, edit_field, open_with, quartet, ribbon_labels, type_employer,
}

with test_tabs

test "a newcomer changes everyone's power" {
  tab = open_with(quartet())
  add_founder(tab, " Eve ", "3000")
  expect ribbon_labels(tab)[..2] == ["Eve 75.0% 100%", "Ann 10.0% 0%"]
}

test "the form saves each of its fields" {
  tab = open_with(quartet())
  tab.click("Edit Ann")
  tab.type("Hours of work", "20000")
  tab.type("Dollars given", "1000000")
  tab.click("Save founder")
  expect List.filled_by(4, at => column_texts(tab, at + 1)[1])
    == ["Ann", "Independent", "20,000", "$1,000,000"]
}

test "an edit keeps the founder's place, and can bring them into a bloc" {
  tab = open_with(quartet())
  tab.click("Acme votes together")
  tab.click("Edit Dot")
  expect tab.value("Hours of work") == "40"
  tab.type("Name", "Dorothy")
  type_employer(tab, "acme")
  tab.click("Save founder")
  expect column_texts(tab, 1) == ["Cal", "Ann", "Dorothy", "Bob"]
  expect ribbon_labels(tab) == ["Acme bloc 60.0% 100%", "Ann 40.0% 0%"]
}

test "a mistake keeps the form open, and canceling saves nothing" {
  tab = open_with(quartet())
  add_founder(tab, "")
  expect tab.is_visible("Everyone needs a name.")
  tab.type("Name", "ann")
  tab.click("Save founder")
  expect tab.is_visible("There's already a founder called ann.")
  tab.type("Name", "Eve")
  tab.type("Dollars given", "-5")
  tab.click("Save founder")
  tab.click("Cancel")
  expect ribbon_labels(tab).size == 4
  tab.click("Add a founder")
  expect tab.value("Name") == ""
}

test "the group stops at fourteen, even if another tab fills it while the form is open" {
  set_time_limit(120s)
  (first, second) = (open_tab("/"), open_tab("/"))
  add_founder(first, "Thirteenth")
  second.click("Add a founder")
  second.type("Name", "Fifteenth")
  add_founder(first, "Fourteenth")
  expect first.is_disabled("Add a founder")
  expect first.has_text(css("#checked"), "All 16,384 possible coalitions")
  second.click("Save founder")
  expect second.is_visible("There's room for 14 founders, and no more.")
}

test "undoing a change of name while that founder's form is open doesn't count them twice" {
  tab = open_with(quartet())
  edit_field(tab, "Ann", "Name", "Anne")
  tab.click("Edit Anne")
  tab.click("Undo")
  tab.click("Save founder")
  expect column_texts(tab, 1) == ["Cal", "Ann", "Dot", "Bob"]
  expect tab.is_visible("Anne was changed or removed while this was open. Cancel, and look again.")
}
