// What a finger does: it scrolls the page, or sets a slider, and never both.
import test_tabs { BrowserTab, css }
import ./helpers { example_readings, open_on_touch_screen, readings, saved_names }

with test_tabs

const sliders: List<Text> = [
  "Equal votes",
  "Work contributed",
  "Money given",
  "Majority of the weight",
  "Head count",
]

fn knobs(tab: BrowserTab) -> List<Text> { sliders.map(slider => tab.value(slider)) }

// Brings the target to the middle of the screen, and puts a finger down `across` of the way along
// it. The finger goes through these points, in pixels from there. Returns how far the page moved.
fn swipe(tab: BrowserTab, target: Str, across: F64, path: [(F64, F64)]) -> F64 {
  tab.hover(target)
  size = tab.bounding_box(target)
  tab.scroll_by(target, 0.0, size.y + size.height / 2.0 - 400.0)
  tab.finger_down(target, size.width * across, size.height / 2.0)
  (start, top) = (tab.bounding_box(target), tab.bounding_box(css(".page")).y)
  for (right, down) in path {
    now = tab.bounding_box(target)
    tab.finger_move(
      target,
      start.x - now.x + size.width * across + right,
      start.y - now.y + size.height / 2.0 + down,
    )
  }

  tab.finger_up()
  (top - tab.bounding_box(css(".page")).y).abs()
}

test "a swipe up from a slider scrolls the page, and leaves the rules and Undo alone" {
  set_time_limit(120s)
  tab = open_on_touch_screen()
  tab.tap("Delete Double majority")
  for slider in sliders {
    expect swipe(tab, slider, 0.9, [(0.0, -200.0)]) > 150.0
    expect readings(tab) == example_readings and knobs(tab) == ["10", "45", "45", "17", "0"]
  }

  tab.tap("Undo")
  expect saved_names(tab).has("Double majority")
  tab.reload()
  expect readings(tab) == example_readings
}

test "a sideways drag or a tap still sets a slider" {
  tab = open_on_touch_screen()
  _ = swipe(tab, "Equal votes", 0.12, [(280.0, 0.0)])
  tab.tap("Head count")
  tab.reload()
  expect readings(tab) == ["100%", "0%", "0%", "two thirds", "6 of 12 people"]
}
