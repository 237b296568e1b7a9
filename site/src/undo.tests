import test_tabs { BrowserTab, css, open_tab, wait }
import ./helpers { link_from, paste_list, readings, saved_names }

with test_tabs

// The example, with an unsaved majority of 55%.
fn open_draft() -> BrowserTab {
  tab = open_tab("/")
  tab.type("Majority of the weight", "5")
  tab
}

test "a double click on Use doesn't lose the draft" {
  tab = open_draft()
  tab.double_click("Use Double majority")
  tab.click("Undo")
  expect readings(tab) == ["10%", "45%", "45%", "55%", "none"]
}

test "a second press neither shortens Undo's ten seconds nor starts them again" {
  tab = open_draft()
  tab.click("Use Double majority")
  wait(6s)
  tab.click("Use Double majority")
  wait(3s)
  expect tab.is_visible("Undo")
  wait(2s)
  expect not tab.is_visible("Undo")
}

// Two thirds is the 18th column, and 60% the 11th.
fn press_column(tab: BrowserTab, number: Int) { tab.click(css(".stop:nth-child({number})")) }

fn save_unchanged(tab: BrowserTab, name: Str) {
  tab.click("Edit {name}")
  tab.click("Save founder")
}

test "a deleted charter can be brought back after a press that changes nothing" {
  tab = open_tab("/")
  tab.click("Delete Double majority")
  match each("charter", "column", "founder") {
    "charter" => tab.click("Use First draft")
    "column" => press_column(tab, 18)
    else => save_unchanged(tab, "Marta")
  }

  tab.click("Undo")
  expect saved_names(tab).has("Double majority")
  tab.click("Delete Double majority")
  press_column(tab, 11)
  expect readings(tab)[3] == "60%" and not tab.is_visible("Undo")
}

test "opening a link twice doesn't lose the founders that it replaced" {
  link = link_from(open_tab("/", browser: "friend"))
  tab = open_tab("/")
  paste_list(tab, "Ann\nBob\nCal")
  tab.visit(link)
  tab.click("Open it")
  tab.visit(link)
  tab.click("Undo")
  expect tab.texts(css(".ribbons .name")) == ["Ann", "Bob", "Cal"]
}
