// Which names and employers count as the same, wherever they're typed or pasted.
import test_tabs { css }
import ./helpers {
  by_money, column_texts, named, open_with, paste_list, quartet, ribbon_labels, save_as,
  type_employer, verdict_lines,
}

with test_tabs

test "colleagues are found even if the spaces in their employer's name differ unseen" {
  tab = open_with(quartet())
  tab.click("Type or paste a list")
  tab.type("Founders, one to a line", "Ann,Red Hat\nBob,Red  Hat\nCal,Red\u{A0}Hat\nDot")
  tab.click("Use this list")
  tab.click("Edit Dot")
  type_employer(tab, "Red  Hat")
  tab.click("Save founder")
  expect tab.texts(css("#rules .bloc small")) == ["4 people"]
}

test "a name that was pasted with a tab in it keeps its amounts through the list" {
  tab = open_with(quartet())
  tab.click("Add a founder")
  tab.paste("Name", "Eve\tLee")
  tab.type("Dollars given", "900")
  tab.click("Save founder")
  tab.click("Type or paste a list")
  tab.click("Use this list")
  expect List.filled_by(4, at => column_texts(tab, at + 1)[4])
    == ["Eve Lee", "Independent", "0", "$900"]
}

test "people whose employer is given as Independent aren't colleagues" {
  tab = open_with(quartet())
  paste_list(tab, "Ann,Independent,0,30\nBob,independent,0,30\nCal,Acme,0,40")
  expect column_texts(tab, 2) == ["Independent", "Independent", "Acme"]
  expect tab.is_visible("No two founders have the same employer.")

  tab.click("Edit Cal")
  type_employer(tab, "INDEPENDENT")
  tab.click("Save founder")
  expect column_texts(tab, 2) == ["Independent", "Independent", "Independent"]
  expect tab.is_visible("No two founders have the same employer.")
  expect tab.count(css(".together")) == 0

  paste_list(tab, "Ann,n/a\nBob,N/A\nCal,Independent Press\nDot,Independent Press")
  expect tab.texts(css("#rules .bloc .employer")) == ["n/a", "Independent Press"]
}

test "an invisible character doesn't split an employer, or let a name in twice" {
  tab = open_with(quartet())
  paste_list(tab, "Ann,Acme,0,30\nBob,Acme\u{200B},0,30\nCal,,0,40")
  expect tab.texts(css("#rules .bloc .employer")) == ["Acme"]
  expect tab.texts(css("#rules .bloc small")) == ["2 people"]
  tab.click("Acme votes together")
  expect ribbon_labels(tab) == ["Acme bloc 60.0% 100%", "Cal 40.0% 0%"] and named(tab)[1] == "Cal"

  paste_list(tab, "Ann\nAnn\u{200B}")
  expect tab.is_visible("There's already a founder called Ann.")
}

test "no field for a name keeps an invisible character" {
  all = "\u{AD}\u{200B}\u{200E}\u{200F}\u{2060}\u{FEFF}"
  typed = "{all}Re{all}d {all} Hat{all}"
  (tab, plain) = (open_with(quartet()), open_with(quartet(), browser: "plain"))
  for (each_tab, name) in [(tab, typed), (plain, "Red Hat")] {
    each_tab.click("Edit Dot")
    each_tab.type("Name", name)
    type_employer(each_tab, name)
    each_tab.click("Save founder")
    save_as(each_tab, name)
  }

  expect tab.stored(:local, "plan") == plain.stored(:local, "plan")
  expect tab.texts(css(".saved .title")) == ["Red Hat"]
  tab.type("Charter’s name", all)
  expect tab.is_disabled("Save")
}

test "employers whose apostrophes differ are two employers, so no verdict tries them as a bloc" {
  tab = open_with(by_money("Ann,O’Reilly,0,30\nBob,O'Reilly,0,30\nCal,,0,40"))
  expect tab.is_visible("No two founders have the same employer.")
  expect verdict_lines(tab) == ["Meets your requirements."]
  paste_list(tab, "Ann,O'Reilly,0,30\nBob,O'Reilly,0,30\nCal,,0,40")
  expect verdict_lines(tab) == [
    "Fails your requirements in 1 of 2 line-ups.",
    "With O'Reilly together, O'Reilly bloc can block alone.",
    "With O'Reilly together, Cal has no say.",
  ]
}
