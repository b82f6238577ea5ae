// A calculator that shows when more cores stop making a build faster.
import icons { Icon }
import widgets/toasts
import ./forecast { Forecast }
import ./state
import ./views/curve_chart { CurveChart }
import ./views/machine_form { MachineForm }
import ./views/stage_list { StageList }
import ./views/timeline_chart { TimelineChart }
import ./views/verdict { Impossible, Verdict }

view Page() {
  <div class="page">
    <header class="masthead">
      <Icon name={icons.cpu} class="logo"/>
      <hgroup>
        <h1>"Cores for a Rebuild"</h1>
        <p>"See when more cores stop helping, and what holds the build back."</p>
      </hgroup>
    </header>
    <main class="workspace">
      <div class="inputs">
        <MachineForm plan={state.plan}/>
        <StageList plan={state.plan}/>
      </div>
      <Results/>
    </main>
    <toasts.ToastList/>
  </div>
}

view Results() {
  <div class="results" aria-busy={state.progress is not none}>
    if state.progress is some(percent) {
      <label class="working">
        "Trying each count…" <progress max="100" value={percent}></progress>
      </label>
    }
    match state.outcome {
      :pending => {}
      :no_stages => <p class="panel empty">"Add a stage to see how long the rebuild takes."</p>
      :impossible(plan, obstacle) => <Impossible plan={plan} obstacle={obstacle}/>
      :ready(forecast) => <Report forecast={forecast}/>
    }
  </div>
}

view Report(forecast: Forecast) {
  live shown = state.shown_trial(forecast)

  <Verdict forecast={forecast}/>
  <CurveChart forecast={forecast} shown={@shown}/>
  <TimelineChart forecast={forecast} count={@shown.cores}/>
}
