// The buttons that act on the whole plan.
import icons { Icon }
import widgets/menus
import widgets/toasts
import ../editor
import ../examples { Example }
import ../picker
import ../sharing

pub view Toolbar() {
  <div class="row toolbar">
    <button
      class="icon ghost"
      aria-label="Undo"
      data-tip="Undo"
      disabled={not editor.can_undo}
      on.click={editor.undo_change()}
    >
      <Icon name={icons.undo_2}/>
    </button>
    <button
      class="icon ghost"
      aria-label="Redo"
      data-tip="Redo"
      disabled={not editor.can_redo}
      on.click={editor.redo_change()}
    >
      <Icon name={icons.redo_2}/>
    </button>
    <menus.Menu>
      view label() { "Start from" <Icon name={icons.chevron_down}/> }
      for example in Example.all {
        <menus.MenuItem aria-label={example.label} on.click={start_from(example)}>
          <span class="example">{example.label}<small class="muted">{example.remark}</small></span>
        </menus.MenuItem>
      }
    </menus.Menu>
    <button on.click={sharing.copy_link()}><Icon name={icons.link}/>"Copy link"</button>
  </div>
}

action start_from(example: Example) {
  skip if running

  if not await editor.may_replace("Start from “{example.label}”?") { return }
  if not editor.has_example() { toasts.show("Undo brings back the plan that you had.") }
  editor.open(example.plan())
  picker.pick(none)
}
