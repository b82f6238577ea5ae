// A press that comes straight after typing does what it would after Enter and a wait.
//
// What's been typed takes effect when its field is left, which can move everything on the page. A
// browser leaves the field as the mouse goes down, so a button could be gone from under it by the
// time that it comes up. So a press goes like this:
//
// 1. The mouse goes down, and `Page` calls `begin`. That keeps the focus in the field, so that
//    nothing moves yet.
// 2. The mouse comes up, which settles the click's target, and `Page` calls `end`. That leaves the
//    field, so the plan changes and `results` starts on its answer.
// 3. The click reaches its button. Most buttons just act on the plan as it now is. An `OfferButton`
//    needs the new answer, so it stays enabled for this one click, and calls `accept`.
// 4. `accept` waits for that answer, and makes the change that it offers.
//
// A finger on a `Slider` and a screen reader's press don't move the focus at all. So `Slider` and
// `accept` call `leave_field` themselves before they change anything.
import browser
import ./editor
import ./offer { Offer }
import ./results

// This is true from step 1 until step 3 is over.
var is_pressing_after_typing = false

// While a new answer is being worked out, the offers on the screen are those of an earlier plan.
pub live can_accept = results.progress is none or @is_pressing_after_typing

pub fn begin(event: PointerEvent) {
  @is_pressing_after_typing =
    event.button == 0 and is_on_a_button(event) and field_in_use() is not none
  if @is_pressing_after_typing { event.prevent_default() }
}

pub action end() {
  restart if running

  if not @is_pressing_after_typing { return }
  await leave_field()
  _ = await Window.next_frame()
  @is_pressing_after_typing = false
}

// It does nothing if the new answer doesn't make this offer, or if the plan changes again first.
pub action accept(offer: Offer) {
  restart if running

  await leave_field()
  asked = copy editor.plan
  await until results.outcome?.plan == asked or editor.plan != asked
  if editor.plan != asked { return }
  editor.change(offer.change(results.outcome else return, asked) else return)
}

// Leaves the field that has the focus, if any, and lets what was typed there take effect.
pub fn leave_field() {
  field = field_in_use() else return
  field.blur()
  await next_draw()
}

fn field_in_use() -> Element? {
  document.query_selector("input:focus:not([type=range], [role=combobox])")
}

fn is_on_a_button(event: PointerEvent) -> Bool {
  target = browser.event_of(event.handle)?.target?.as<Element>() else return false
  target.closest("button, summary") is not none
}
