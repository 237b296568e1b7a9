import test_tabs { BrowserTab, css, open_tab }
import ../helpers {
  add_founder, by_money, column_texts, messages, open_with, paste_list, quartet, ribbon_labels,
}

with test_tabs

test "a list replaces the whole group, once it has no mistakes" {
  tab = open_with(quartet())
  tab.click("Type or paste a list")
  expect tab.value("Founders, one to a line").starts_with("Cal,Acme,30,200\nAnn,,10,400\n")
  tab.type("Founders, one to a line", "Eve,,0,49\nFay,,0,49\nGus,,0,two")
  tab.click("Use this list")
  expect tab.is_visible("Line 3: “two” isn’t a whole number.")
  tab.type("Founders, one to a line", "Eve,,0,49\nFay,,0,49\nGus,,0,2")
  tab.click("Use this list")
  expect ribbon_labels(tab) == ["Eve 49.0% 33.3%", "Fay 49.0% 33.3%", "Gus 2.0% 33.3%"]
  tab.click("Undo")
  expect column_texts(tab, 1) == ["Cal", "Ann", "Dot", "Bob"]
}

test "an open list warns before it erases a founder who was added in another tab" {
  (first, second) = (open_with(quartet()), open_tab("/"))
  first.click("Type or paste a list")
  first.type("Founders, one to a line", "Fay\nGus")
  add_founder(second, "Eve")
  first.click("Use this list")
  expect column_texts(second, 1) == ["Cal", "Ann", "Dot", "Bob", "Eve"]
  expect first.has_text(css("dialog .alert"), "The founders were changed while this was open.")

  // The typing isn't lost either.
  first.click("Use this list")
  expect column_texts(second, 1) == ["Fay", "Gus"]
}

test "a list with a line of semicolons leaves the founders as they were" {
  tab = open_with(quartet())
  paste_list(tab, "Ann,Acme,10,400\nBob;Acme;20;100")
  expect tab.is_visible("Line 2: separate the entries with commas or tabs.")
  tab.click("Cancel")
  expect column_texts(tab, 1) == ["Cal", "Ann", "Dot", "Bob"]
}

test "a line of commas with a tab after it is refused, and the founders stay as they were" {
  tab = open_with(quartet())
  before = ribbon_labels(tab)
  rest = "Bob,,0,100\nCal,,0,100\nDot,,0,100"
  (list, line) = each(("Ann,Acme,0,900\t\n{rest}", 1), ("Ann,Acme,0,900\nBob;;0;100\t", 2))
  paste_list(tab, list)
  expect tab.is_visible("Line {line}: separate the entries with commas or tabs, not both.")
  tab.click("Cancel")
  expect ribbon_labels(tab) == before
  paste_list(tab, "Ann,Acme,0,900\n{rest}")
  expect ribbon_labels(tab)[0] == "Ann 75.0% 100%"
}

test "between tabs, a name or an employer can still have a comma" {
  tab = open_with(quartet())
  paste_list(tab, "Lee, Ann\tAcme, Inc.\t0\t900\nBob\t\t\t\nCal\tBolt, Ltd")
  expect tab.texts(css("#founders td:nth-child(-n + 2)"))
    == ["Lee, Ann", "Acme, Inc.", "Bob", "Independent", "Cal", "Bolt, Ltd"]
}

const with_headings = "Replaced the founders. The first line was taken for headings."

test "the message says when the first line was taken for headings" {
  tab = open_tab("/")
  first = each("Bob,Acme,ten hours\n", "Name,Employer,Hours,Dollars\n", "")
  paste_list(tab, "{first}Ann,Acme,10,400\nCal,,5,100")
  expect tab.texts(css("#founders td:first-child")) == ["Ann", "Cal"]
  expect messages(tab) == [if first.is_empty() { "Replaced the founders." } else { with_headings }]
}

test "it says so even if the founders stay the same, and an earlier Undo is still offered" {
  tab = open_with(by_money("Ann\nCal\nDot"))
  tab.click("Remove Dot")
  paste_list(tab, "Bob,Acme,ten hours\nAnn\nCal")
  expect messages(tab) == [with_headings, "Removed Dot."]
  tab.click("Undo")
  expect tab.texts(css("#founders td:first-child")) == ["Ann", "Cal", "Dot"]
}

test "a row of totals is a founder, and a fourth column is dollars whatever its heading" {
  tab = open_tab("/")
  paste_list(tab, "Name,Employer,Hours,Commits\nAnn,,10,400\nBob,,5,100\nTotal,,15,500")
  expect column_texts(tab, 4) == ["$400", "$100", "$500"] and messages(tab) == [with_headings]
  expect ribbon_labels(tab) == ["Total 48.3% 50.0%", "Ann 36.3% 50.0%", "Bob 15.3% 0%"]
}

const first_lines: List<Text> = [
  "Bob",
  "Name",
  "Bob,Acme",
  "Bob,Employer",
  "Bob,After Hours",
  "Bob,Acme,10",
  "Bob,Acme,Hours worked",
  "Bob\tAcme\tten hours\tlots",
  "Name,Employer,0,0",
  "Bob,Acme,10 hours",
  "\n\nWho,Company,Hours",
]

test "every line of a list is a founder, or the page says why not, even if nothing changes" {
  set_time_limit(120s)
  tab = open_with(if each(false, true) { quartet() } else { by_money("Ann\nCal") })
  paste_list(tab, "{first_lines[each(0..first_lines.size)]}\nAnn\nCal")
  if tab.count(css("dialog .alert")) == 0 {
    expect tab.count(css(".ribbons .name")) + messages(tab).count(it => it == with_headings) == 3
  }
}
