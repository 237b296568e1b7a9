import test_tabs
import ../helpers { open_with, quartet, ribbon_labels, start_over }

with test_tabs

test "starting over asks first, and can be undone" {
  tab = open_with(quartet())
  tab.click("Start over")
  tab.click("Cancel")
  expect ribbon_labels(tab).size == 4
  start_over(tab)
  expect ribbon_labels(tab).size == 12
  tab.click("Undo")
  expect ribbon_labels(tab).size == 4
}
