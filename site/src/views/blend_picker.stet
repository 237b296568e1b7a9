// Sets all three parts of the blend with one drag. The sliders do the same for the keyboard.
import ../drawing/triangle { Point }
import ../state

pub view BlendPicker() {
  var is_dragging = false
  live knob = triangle.point_of(state.rules.blend)

  fn move_to(event: PointerEvent) {
    scale = triangle.width / event.width
    state.set_blend(triangle.blend_at(Point { x: event.x * scale, y: event.y * scale }))
  }

  <svg
    class="blend-picker"
    viewBox="0 0 {triangle.width} {triangle.height}"
    aria-hidden="true"
    on.pointerdown={
      if event.button != 0 { return }
      @is_dragging = true
      move_to(event)
    }
    on.pointermove={if @is_dragging { move_to(event) }}
    on.pointerup={@is_dragging = false}
    on.pointercancel={@is_dragging = false}
  >
    <path class="field" d="M130 22 L210 138 H50 Z"/>
    <path class="grid" d="M110 51 H150 L90 138 L70 109 H190 L170 138 Z M90 80 H170 L130 138 Z"/>
    <path class="pull" d="M130 22 L{@knob.x} {@knob.y} L50 138 M{@knob.x} {@knob.y} L210 138"/>
    <text x="130" y="11" text-anchor="middle">"Equal"</text>
    <text x="39" y="142" text-anchor="end">"Work"</text>
    <text x="220" y="142">"Money"</text>
    <circle cx={@knob.x} cy={@knob.y} r="8"/>
  </svg>
}
