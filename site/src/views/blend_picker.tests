import test_tabs { css }
import ../helpers { open_with, quartet, readings }

with test_tabs

test "dragging in the triangle sets the blend, until the pointer is let go" {
  tab = open_with(quartet())
  picker = css(".blend-picker")
  tab.point_at(picker, 130.0, 80.0)
  expect readings(tab)[..3] == ["0%", "0%", "100%"]
  tab.pointer_down()
  expect readings(tab)[..3] == ["50%", "25%", "25%"]
  tab.point_at(picker, 5.0, 148.0)
  tab.pointer_up()
  tab.point_at(picker, 130.0, 80.0)
  expect readings(tab)[..3] == ["0%", "100%", "0%"]
  expect tab.attribute(css(".blend-picker circle"), "cx") == "50"
}
