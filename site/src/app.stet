// A calculator that shows when more cores stop making a build faster.
import icons { Icon }
import widgets/dialog
import widgets/shortcuts
import widgets/toasts
import widgets/tooltips
import ./editor
import ./forecast { Forecast }
import ./picker
import ./pressing
import ./results
import ./views/curve_chart { CurveChart }
import ./views/machine_form { MachineForm }
import ./views/method { Method }
import ./views/stage_list { StageList }
import ./views/timeline_chart { TimelineChart }
import ./views/toolbar { Toolbar }
import ./views/trial_table { TrialTable }
import ./views/upgrades { Upgrades }
import ./views/verdict { Impossible, Verdict }

// Undo doesn't outlast a reload, so a plan of the person's own is only replaced if they say so.
claim before editor.open(_) {
  editor.has_example() returned true or dialog.confirm returned true
}

type Shortcut = undo | redo

const commands = [
  shortcuts.Command { id: Shortcut.undo, label: "Undo", keys: "mod+z" },
  shortcuts.Command { id: Shortcut.redo, label: "Redo", keys: "mod+shift+z" },
]

view Page() {
  var listener = shortcuts.Listener()

  fn run_shortcut(key: KeyEvent) {
    shortcut = @listener.press(key, commands) else return
    match shortcut {
      :undo => editor.undo_change()
      :redo => editor.redo_change()
    }
  }

  <div
    class="page"
    on.keydown={run_shortcut(event)}
    on.mousedown={pressing.begin(event)}
    on.mouseup={pressing.end()}
  >
    <header class="masthead">
      <Icon name={icons.cpu} class="logo"/>
      <hgroup>
        <h1>"Cores for a Rebuild"</h1>
        <p>"See when more cores stop helping, and what holds the build back."</p>
      </hgroup>
      <Toolbar/>
    </header>
    <main class="workspace">
      <div class="inputs">
        <MachineForm plan={editor.plan}/>
        <StageList plan={editor.plan}/>
      </div>
      <Results/>
    </main>
    <dialog.ConfirmDialog/>
    <toasts.ToastList/>
    <tooltips.Tooltips/>
  </div>
}

view Results() {
  <div class="results" aria-busy={results.progress is not none}>
    if results.progress is some(percent) {
      <label class="working">
        "Trying each count…" <progress max="100" value={percent}></progress>
      </label>
    }
    if results.outcome is some(outcome) {
      match outcome.answer {
        :no_stages => <NoStages/>
        :impossible(obstacle) => <Impossible plan={outcome.plan} obstacle={obstacle}/>
        :ready(forecast) => <Report forecast={forecast}/>
      }
    }
    <Method/>
  </div>
}

view NoStages() {
  <section class="panel empty">
    <Icon name={icons.layers}/>
    <h2>"Add a stage to see how long the rebuild takes."</h2>
    <p>
      "A stage is a set of jobs that are much alike, such as 400 files to compile or 3 programs to "
      "link. Rough figures from your last build log will do."
    </p>
  </section>
}

view Report(forecast: Forecast) {
  live shown = picker.shown_trial(forecast)

  <Verdict forecast={forecast}/>
  <CurveChart forecast={forecast} shown={@shown}/>
  <TimelineChart forecast={forecast} count={@shown.cores}/>
  <Upgrades forecast={forecast}/>
  <TrialTable forecast={forecast}/>
}
