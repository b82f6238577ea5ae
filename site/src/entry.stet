// What's been typed takes effect when its field is left, which can move everything on the page.
// A browser leaves the field as the mouse goes down, so a button could be gone from under it by the
// time that it comes up. Here the field is only left then, when the click's target is settled.
import browser

// Whether a press that began with the focus in a field has yet to send its click.
pub var is_being_left = false

pub fn begin_press(event: PointerEvent) {
  @is_being_left = event.button == 0 and is_on_a_button(event) and field_in_use() is not none
  if @is_being_left { event.prevent_default() }
}

pub action end_press() {
  restart if running

  if not @is_being_left { return }
  await finish()
  _ = await Window.next_frame()
  @is_being_left = false
}

// Leaves the field that has the focus, if any, and lets its entry take effect.
pub fn finish() {
  field = field_in_use() else return
  field.blur()
  await next_draw()
}

fn field_in_use() -> Element? {
  document.query_selector("input:focus:not([type=range], [role=combobox])")
}

fn is_on_a_button(event: PointerEvent) -> Bool {
  target = browser.event_of(event.handle)?.target?.as<Element>() else return false
  target.closest("button, summary") is not none
}
