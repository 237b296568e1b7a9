// A labeled slider that a finger can scroll past without setting it.
import browser

// Where a finger or a pen came down on a slider, and where it would put the knob.
data Landing { x: F64, y: F64, position: Int? = none }

// A finger that has only landed may yet scroll the page.
type Touch = settled | landed(Landing) | scrolling

// A browser has chosen whether to scroll by the time that a finger has gone this many pixels.
const drag_distance = 16.0

// The browser moves the knob as soon as a finger lands, even one that goes on to scroll. So that
// only counts once the finger has lifted or gone sideways.
pub view Slider(label: Str, reading: Str, position: Int, last: Int, on.slide: Int) {
  var touch = Touch.settled

  fn press(event: PointerEvent) {
    landing = Landing { x: event.client_x, y: event.client_y }
    @touch = if event.touch or event.pen { :landed(landing) } else { :settled }
  }

  fn move_knob(to: Int) {
    match @touch {
      :settled => on.slide(to)
      :landed(landing) => @touch = :landed(Landing { ..landing, position: to })
      :scrolling => {}
    }
  }

  fn follow(event: PointerEvent) {
    :landed(landing) = @touch else return
    (across, down) = ((event.client_x - landing.x).abs(), (event.client_y - landing.y).abs())
    if across > max(down, drag_distance) { accept_landing() }
  }

  fn accept_landing() {
    :landed(landing) = @touch else return
    @touch = :settled
    if landing.position is some(to) { on.slide(to) }
  }

  <label class="slider">
    <span>{label}</span>
    <strong>{reading}</strong>
    <input
      type="range"
      aria-label={label}
      aria-valuetext={reading}
      min="0"
      max={last}
      value={position}
      on.input={move_knob(value)}
      on.pointerdown={press(event)}
      on.pointermove={follow(event)}
      on.pointerup={accept_landing()}
      on.pointercancel={@touch = :scrolling}
      // A touch can't be canceled if it catches a page that's still gliding from the last swipe.
      on.touchstart={if browser.event_of(event.handle)?.cancelable == false { @touch = :scrolling }}
      on.touchend={@touch = :settled}
      on.touchcancel={@touch = :settled}
      // A pen may scroll without any of those three.
      on.keydown={@touch = :settled}
    />
  </label>
}
