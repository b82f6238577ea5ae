// A slider that a finger can scroll over.
import ../pressing

// A browser has chosen whether to scroll by the time that a finger has gone this many pixels.
const deciding_distance = 16.0

// The browser moves the knob as soon as a finger lands, before it knows what the finger is doing.
type Finger = lifted | undecided(x: F64, y: F64) | dragging | scrolling

// Passes on a finger's moves only once it has gone sideways, or been lifted without a scroll.
pub view Slider(position: Int, on.slide: Int, ...input) {
  var finger = Finger.lifted
  var held_back: Int? = none

  fn land(event: PointerEvent) {
    @finger = if event.touch or event.pen {
      :undecided(event.client_x, event.client_y)
    } else {
      :lifted
    }

    @held_back = none
  }

  fn slide(to: Int) {
    if @finger is :lifted | :dragging { on.slide(to) } else { @held_back = to }
  }

  fn follow(event: PointerEvent) {
    :undecided(x, y) = @finger else return
    (across, along) = ((event.client_x - x).abs(), (event.client_y - y).abs())
    if across > deciding_distance and across > along { let_through(:dragging) }
  }

  // A finger doesn't take the focus, so a figure that's been typed would otherwise come after it.
  action let_through(next: Finger) {
    queue if running

    @finger = next
    held = @held_back.take()
    await pressing.leave_field()
    if held is some(to) { on.slide(to) }
  }

  fn forget() { (@finger, @held_back) = (:lifted, none) }

  // An element that has both on.pointerdown and on.pointermove takes the pointer from the knob.
  <span style.display="contents" on.pointermove={follow(event)}>
    <input
      type="range"
      value={position}
      on.input={slide(value)}
      on.pointerdown={land(event)}
      on.pointerup={let_through(:lifted)}
      on.pointercancel={@finger = :scrolling}
      on.touchend={forget()}
      on.keydown={forget()}
      ...
    />
  </span>
}
