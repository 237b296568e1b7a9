// What a finger does: it scrolls the page, or sets a slider, and never both.
import test_tabs { BrowserTab, css, wait }
import ./helpers { example_readings, open_on_touch_screen, readings, saved_names }

with test_tabs

const sliders: List<Text> = [
  "Equal votes",
  "Work contributed",
  "Money given",
  "Majority of the weight",
  "Head count",
]

fn knobs(tab: BrowserTab) -> List<Text> { sliders.map(slider => tab.value(slider)) }

fn scrolled(tab: BrowserTab) -> F64 { -tab.bounding_box(css(".page")).y }

// The place on the page that's `across` of the way along each of the target's matches.
fn places(tab: BrowserTab, target: Str, across: F64) -> List<(F64, F64)> {
  (page, boxes) = (tab.bounding_box(css(".page")), tab.bounding_boxes(target))
  boxes.map(box => (box.x + box.width * across - page.x, box.y + box.height / 2.0 - page.y))
}

// Brings a place on the page to the middle of the screen, and puts a finger on it. The finger goes
// through these points, in pixels from there. Returns how far the page moved.
fn swipe_from(tab: BrowserTab, place: (F64, F64), path: [(F64, F64)]) -> F64 {
  (page, (x, y)) = (css(".page"), place)
  tab.scroll_by(page, 0.0, y - 400.0 - scrolled(tab))
  start = scrolled(tab)
  tab.finger_down(page, x, y)
  for (right, down) in path {
    tab.finger_move(page, x + right, y + down + scrolled(tab) - start)
  }

  tab.finger_up()
  (scrolled(tab) - start).abs()
}

fn swipe(tab: BrowserTab, slider: Str, across: F64, path: [(F64, F64)]) -> F64 {
  swipe_from(tab, places(tab, slider, across)[0], path)
}

test "a swipe up from a slider scrolls the page, and leaves the rules and Undo alone" {
  set_time_limit(120s)
  tab = open_on_touch_screen()
  tab.tap("Delete Double majority")
  for slider in sliders {
    expect swipe(tab, slider, 0.9, [(0.0, -200.0)]) > 150.0
    expect readings(tab) == example_readings and knobs(tab) == ["10", "45", "45", "17", "0"]
  }

  tab.tap("Undo")
  expect saved_names(tab).has("Double majority")
  tab.reload()
  expect readings(tab) == example_readings
}

test "a drag shows its rules before the finger lifts, and a touch that's interrupted sets none" {
  tab = open_on_touch_screen()
  (width, middle) = (tab.bounding_box("Head count").width, 10.0)
  tab.finger_down("Head count", width * 0.9, middle)
  tab.cancel_touch()
  expect readings(tab) == example_readings
  tab.finger_down("Head count", width * 0.9, middle)
  tab.finger_move("Head count", width * 0.5, middle)
  expect readings(tab)[4] == "6 of 12 people"
  tab.finger_up()
}

test "the mouse sets a slider as it's pressed, even after a swipe from there" {
  tab = open_on_touch_screen()
  _ = swipe(tab, "Head count", 0.9, [(0.0, -100.0)])
  tab.hover("Head count")
  tab.pointer_down()
  expect readings(tab)[4] == "6 of 12 people"
  tab.pointer_up()
}

test "a sideways drag or a tap still sets a slider" {
  tab = open_on_touch_screen()
  _ = swipe(tab, "Equal votes", 0.12, [(280.0, 0.0)])
  tab.tap("Head count")
  tab.reload()
  expect readings(tab) == ["100%", "0%", "0%", "two thirds", "6 of 12 people"]
}

// A thumb seldom goes straight. These wobble first, lean, or curve away once the page is moving.
const scrolls: List<List<(F64, F64)>> = [
  [(0.0, -200.0)],
  [(0.0, 200.0)],
  [(-9.0, 1.0), (-9.0, -200.0)],
  [(-100.0, 140.0)],
  [(0.0, -40.0), (-150.0, -120.0), (-200.0, -130.0)],
]

test "however a swipe goes, it sets no slider if it scrolls, and the next touch or key still does" {
  set_time_limit(120s)
  path = scrolls[each(0..scrolls.size)]
  tab = open_on_touch_screen()
  before = knobs(tab)
  for slider in sliders {
    expect swipe(tab, slider, 0.7, path) > 100.0
    expect tab.stored(:local, "plan") is none and knobs(tab) == before
  }

  tab.press_in("Majority of the weight", "right")
  tab.tap("Head count")
  expect readings(tab)[3..] == ["67%", "6 of 12 people"]
}

test "wherever a swipe starts, it scrolls the page and leaves the plan and Undo as they were" {
  set_time_limit(3m)
  tab = open_on_touch_screen()
  tab.tap("Delete Double majority")
  plan = tab.stored(:local, "plan")

  // Everything that could take a press, including whatever is added later.
  targets = css("main :is(input, select, button, a, label, svg:not(.glyph), .stop.chosen + *)")
  for place in places(tab, targets, 0.8) {
    expect swipe_from(tab, place, [(0.0, 120.0)]) > 0.0
    expect tab.stored(:local, "plan") == plan and tab.is_visible("Undo")
  }
}

test "a swipe that starts on the offer of Undo leaves it there" {
  tab = open_on_touch_screen()
  tab.tap("Delete Double majority")
  wait(1s)
  (target, before) = (each(css(".toast > span"), "Undo"), scrolled(tab))
  tab.finger_down(target, 10.0, 10.0)
  tab.finger_move(target, 10.0, -190.0)
  tab.finger_up()
  expect scrolled(tab) > before and not saved_names(tab).has("Double majority")
  tab.tap("Undo")
  expect saved_names(tab).has("Double majority")
}

test "on a tablet, a finger in the triangle sets the blend and doesn't scroll" {
  tab = open_on_touch_screen(width: 1024)
  picker = css(".blend-picker")
  tab.finger_down(picker, 130.0, 130.0)
  tab.finger_move(picker, 130.0, 10.0)
  tab.finger_up()
  expect readings(tab)[..3] == ["100%", "0%", "0%"] and scrolled(tab) == 0.0
}
