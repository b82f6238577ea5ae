// The plan that's being edited. It's saved in the browser, and its changes can be undone.
import storage
import extra/undo
import widgets/dialog
import widgets/toasts
import ./examples { Example }
import ./plan { Change, Plan }

// Moves of one slider that come closer together than this are undone as one.
const drag_pause = 800ms

var history = undo.History<Plan>.new(max_steps: 200)
var last_change: (Change, Moment)? = none

// Undo would erase another tab's work, so its history starts over when that arrives.
live saved = storage.slot("plan", Example.browser.plan(), on.outside_change: forget_history())

pub live plan = @saved.value
pub live can_undo = @history.can_undo()
pub live can_redo = @history.can_redo()

task report_unreadable_save {
  run while @saved.is_unreadable

  toasts.show(
    "The plan that was saved in this browser couldn't be read, so this is an example.",
    kind: :error,
    duration: 0s,
  )
}

pub fn has_example() -> Bool { Example.all.any(example => example.plan() == @plan) }

pub fn change(made: Change) {
  before = copy @plan
  @saved.change(it => it.apply(made))
  if @plan == before { return }
  if not continues_drag(made) { @history.record(before) }
  @last_change = (made, Clock.now())
}

fn continues_drag(made: Change) -> Bool {
  (last, time) = @last_change else return false
  is_same_slider =
    (last, made) is (:cores(_), :cores(_)) | (:memory(_), :memory(_)) | (:deadline(_), :deadline(_))
  is_same_slider and Clock.now() - time < drag_pause
}

// Asks first if the plan is the person's own.
pub fn may_replace(question: Str) -> Bool {
  has_example()
    or await dialog.confirm(
      question,
      detail: "It replaces the one that's saved in this browser.",
      accept: "Open it",
      decline: "Keep mine",
    )
}

pub fn open(other: Plan) {
  if other == @plan { return }
  @history.record(@plan)
  save(other)
}

pub fn undo_change() {
  var current = copy @plan
  if @history.undo(edit current) { save(current) }
}

pub fn redo_change() {
  var current = copy @plan
  if @history.redo(edit current) { save(current) }
}

fn save(whole: Plan) {
  @saved.set(whole)
  @last_change = none
}

fn forget_history() {
  @history.clear()
  @last_change = none
}
