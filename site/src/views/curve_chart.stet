// The chart of finishing time against cores, on which a count can be picked.
import ../axis { percent }
import ../curve
import ../forecast { Forecast }
import ../idle { Cause }
import ../picker
import ../sweep { Sweep, Trial }
import ../units { time_text }
import ../wording { jobs_at_once, with_twice_the_memory }
import ./slider { Slider }

pub view CurveChart(forecast: Forecast, shown: Trial) {
  live counts = forecast.sweep.tried()
  live top = curve.ceiling(forecast)
  live has_roomy_line =
    forecast.sweep.series(memory: :twice).finishes != forecast.sweep.series().finishes

  <section class="panel" id="curve">
    <header>
      <hgroup>
        <h2>"Finishing time against cores"</h2>
        <p>"Each core runs one job at a time. The stripes are time lost to idle cores."</p>
      </hgroup>
      if @has_roomy_line {
        <p class="key"><i class="dashes"></i>{with_twice_the_memory(forecast.sweep.ram)}</p>
      }
    </header>
    <div class="chart">
      <Plot forecast={forecast} shown={shown} top={@top} has_roomy_line={@has_roomy_line}/>
      <div class="x-axis" aria-hidden="true">
        for step in 1..=8 {
          <span style.left="{percent(step, 8)}%">"{step * @counts / 8}"</span>
        }
      </div>
      <Slider
        aria-label="Jobs at once"
        aria-valuetext="{jobs_at_once(shown.cores)}, {time_text(shown.finish)}"
        style.margin-left="calc({percent(1, @counts)}% - 8px)"
        style.width="calc({percent(@counts - 1, @counts)}% + 16px)"
        min="1"
        max={@counts}
        position={shown.cores}
        on.slide={picker.pick(value)}
      />
    </div>
    <Shares trial={shown}/>
  </section>
}

view Plot(forecast: Forecast, shown: Trial, top: Int, has_roomy_line: Bool) {
  var hovered: Int? = none
  var is_pressed = false
  live counts = forecast.sweep.tried()

  fn count_under(event: PointerEvent) -> Int { curve.count_at(event.x / event.width, @counts) }

  // A finger may turn out to be scrolling the page, so it only picks a count when it's lifted.
  fn follow(event: PointerEvent) {
    @hovered = count_under(event)
    if @is_pressed and not event.touch { picker.pick(@hovered) }
  }

  fn release(event: PointerEvent) {
    if @is_pressed { picker.pick(count_under(event)) }
    @is_pressed = false
  }

  <div
    class="plot"
    role="img"
    aria-label="Finishing time for each count of cores from 1 to {@counts}"
    on.pointerdown={
      @is_pressed = event.button == 0
      follow(event)
    }
    on.pointermove={follow(event)}
    on.pointerup={release(event)}
    on.pointercancel={@is_pressed = false}
    on.pointerleave={@hovered = none}
  >
    for mark in axis.time_marks(top, 6) {
      <div class="y-mark" style.bottom="{percent(mark, top)}%"><span>{time_text(mark)}</span></div>
    }
    <Layers sweep={forecast.sweep} top={top} has_roomy_line={has_roomy_line}/>
    <Landmarks forecast={forecast} top={top}/>
    <Marker trial={shown} counts={@counts} top={top} class="shown"/>
    if @hovered is some(count) and count != shown.cores and count <= @counts {
      <Marker trial={forecast.sweep.trial(count)} counts={@counts} top={top} class="hovered"/>
    }
  </div>
}

view Layers(sweep: Sweep, top: Int, has_roomy_line: Bool) {
  live trials = sweep.trials()

  <svg class="layer" viewBox="0 0 100 100" preserveAspectRatio="none">
    <polygon class="work" points={curve.work_layer(@trials, top)}/>
  </svg>
  for cause in Cause.all {
    <svg class="layer idle" data-cause={cause} viewBox="0 0 100 100" preserveAspectRatio="none">
      <polygon points={curve.idle_layer(@trials, top, cause)}/>
    </svg>
  }
  <svg class="layer" viewBox="0 0 100 100" preserveAspectRatio="none">
    if has_roomy_line {
      <polyline
        class="roomy"
        points={curve.roomy_line(@trials, sweep.series(memory: :twice).finishes, top)}
      />
    }
    <polyline class="finish" points={curve.finish_line(@trials, top)}/>
  </svg>
}

view Landmarks(forecast: Forecast, top: Int) {
  live counts = forecast.sweep.tried()

  if forecast.knee() is some(knee) {
    <div
      class="knee"
      class.flipped={4 * knee.cores > 3 * @counts}
      style.left="{percent(knee.cores, @counts)}%"
    >
      <span>"Cores stop helping"</span>
    </div>
  }
  <div class="machine" style.left="{percent(forecast.cores, @counts)}%">
    <span>"This machine"</span>
  </div>
  if forecast.deadline <= top {
    <div class="deadline" style.bottom="{percent(forecast.deadline, top)}%">
      <span>"Deadline {time_text(forecast.deadline)}"</span>
    </div>
  }
}

// A trial that's above the chart is marked at its top edge.
view Marker(trial: Trial, counts: Int, top: Int, ...div) {
  <div
    class="marker"
    class.above={trial.finish > top}
    class.flipped={2 * trial.cores > counts}
    style.left="{percent(trial.cores, counts)}%"
    style.bottom="{percent(min(trial.finish, top), top)}%"
    ...
  >
    <span>"{trial.cores.with_noun("core", "cores")} · {time_text(trial.finish)}"</span>
  </div>
}

view Shares(trial: Trial) {
  live shares = curve.shares(trial)

  <ul class="legend shares" aria-label="How the cores' time is spent">
    <li class="muted">"With {trial.cores.with_noun("core", "cores")}:"</li>
    <li><i class="swatch work"></i>"Working " <b>{@shares[0]}</b></li>
    for at, cause in Cause.all key at {
      <li>
        <i class="swatch idle" data-cause={cause}></i>"{cause.label} " <b>{@shares[at + 1]}</b>
      </li>
    }
  </ul>
}
