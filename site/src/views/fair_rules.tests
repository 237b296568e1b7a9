import test_tabs { open_tab, role }
import ../helpers { enter_limit, link_from, require_limit, save_as, start_over, ticked }

with test_tabs

test "requirements are saved, and are the same in every tab" {
  (tab, other) = (open_tab("/"), open_tab("/"))
  expect ticked(tab) == (true, true, false, "50")
  tab.click("Nobody can block alone")
  expect ticked(other) == (false, true, false, "50")
  other.click("Every vote matters")
  enter_limit(tab, "35")
  expect ticked(other) == (false, false, false, "35")
  tab.click("Nobody has over 35% of the power")
  tab.reload()
  expect ticked(tab) == (false, false, true, "35")
}

test "a limit that isn't a whole number from 1 to 99 is refused, and the last good one stands" {
  tab = open_tab("/")
  good = each(1, 24, 99)
  require_limit(tab, good)
  for entry in ["0", "100", "33.5", "", "-5", "half"] {
    enter_limit(tab, entry)
    expect tab.has_text(role(:alert), "Enter a whole number, from 1 to 99.")
    expect ticked(tab) == (true, true, true, "{good}")
  }

  expect ticked(open_tab("/")) == (true, true, true, "{good}")
  enter_limit(if each(false, true) { tab } else { open_tab("/") }, " 30 ")
  expect ticked(tab).3 == "30" and not tab.is_visible("Enter a whole number, from 1 to 99.")
}

test "opening a link replaces the requirements, after asking, and that can be undone" {
  tab = open_tab("/")
  require_limit(tab, 40)
  friend = open_tab("/", browser: "friend")
  friend.click("Every vote matters")
  friend.visit(link_from(tab))
  friend.click("Open it")
  expect ticked(friend) == (true, true, true, "40")
  friend.click("Undo")
  expect ticked(friend) == (true, false, false, "50")
}

test "starting over brings back the first requirements, and Undo can't erase a later change" {
  tab = open_tab("/")
  require_limit(tab, 40)
  start_over(tab)
  expect ticked(tab) == (true, true, false, "50")
  tab.click("Undo")
  expect ticked(tab) == (true, true, true, "40")
  tab.click("Delete First draft")
  if each(false, true) { enter_limit(tab, "30") } else { tab.click("Every vote matters") }
  expect not tab.is_visible("Undo")
}

test "a charter holds no requirements" {
  tab = open_tab("/")
  save_as(tab, "Ours")
  require_limit(tab, 40)
  tab.type("Head count", "3")
  tab.click("Use Ours")
  expect ticked(tab) == (true, true, true, "40")
}
