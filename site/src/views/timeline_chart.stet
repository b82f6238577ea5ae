// The jobs on each core over time, with the memory that they use.
import ../axis { percent }
import ../forecast { Forecast }
import ../idle { Cause }
import ../picker
import ../plan { Stage }
import ../timeline { Spot, Step, Timeline }
import ../units { memory_text, time_text }
import ../wording { jobs_at_once, memory_for_jobs }

pub view TimelineChart(forecast: Forecast, count: Int) {
  live build = forecast.sweep.build
  live timeline = Timeline(@build, count)
  live finish = @timeline.schedule.finish

  <section class="panel" id="timeline">
    <header>
      <hgroup>
        <h2>"The rebuild with {jobs_at_once(count)}"</h2>
        <p>
          "It takes {time_text(@finish)}, and uses at most {memory_text(@timeline.peak_memory())} "
          "of {memory_for_jobs(forecast.sweep.ram, :the_amount)}."
        </p>
      </hgroup>
      if forecast.recommended() is some(chosen) and chosen.cores != count {
        <button class="small" on.click={picker.pick(none)}>
          "Back to the recommended {chosen.cores}"
        </button>
      }
    </header>
    <div class="chart">
      <Lanes timeline={@timeline} deadline={forecast.deadline}/>
      <div class="plot memory" role="img" aria-label="The memory in use over time">
        <div class="y-mark" style.top="0"><span>{memory_text(@build.memory)}</span></div>
        <div class="y-mark caption" style.top="70%"><span>"Memory"</span></div>
        <svg class="layer" viewBox="0 0 100 100" preserveAspectRatio="none">
          <path d={@timeline.memory_path()}/>
        </svg>
      </div>
      <div class="x-axis" aria-hidden="true">
        for mark in axis.time_marks(@finish, 5) {
          <span style.left="{percent(mark, @finish)}%">{time_text(mark)}</span>
        }
      </div>
    </div>
    <Legend stages={@build.stages}/>
  </section>
}

table step_for(key: Str) -> Step? {
  "ArrowUp"    => :up
  "ArrowDown"  => :down
  "ArrowLeft"  => :earlier
  "ArrowRight" => :later
  "PageUp"     => :much_earlier
  "PageDown"   => :much_later
  "Home"       => :first
  "End"        => :last
  else         => none
}

view Lanes(timeline: Timeline, deadline: Int) {
  // Where the pointer or the keys have got to, in fractions of the width and the height.
  var pointer: (F64, F64)? = none
  live cores = timeline.lanes.size
  live finish = timeline.schedule.finish

  fn follow(event: PointerEvent) { @pointer = (event.x / event.width, event.y / event.height) }

  fn press(event: KeyEvent) {
    if event.alt or event.ctrl or event.meta { return }
    step = step_for(event.key) else return
    (across, down) = @pointer else (0.0, 0.0)
    @pointer = timeline.point_after(timeline.spot(across, down) else return, step)
    event.prevent_default()
  }

  <div
    class="plot lanes"
    role="application"
    tabindex="0"
    aria-label="The jobs on each core over time"
    style.height="{(@cores * 22).clamp(88, 264)}px"
    on.pointerup={follow(event)}
    on.pointermove={follow(event)}
    on.pointerleave={if not event.touch { @pointer = none }}
    on.pointercancel={@pointer = none}
    on.focus={@pointer = @pointer else (0.0, 0.0)}
    on.keydown={press(event)}
    on.blur={@pointer = none}
  >
    for core in axis.core_marks(@cores) {
      <div class="y-mark caption" style.top="{percent(2 * core - 1, 2 * @cores)}%">
        <span>"Core {core}"</span>
      </div>
    }
    for cause in Cause.all {
      <svg
        class="layer idle"
        data-cause={cause}
        viewBox="0 0 100 {@cores}"
        preserveAspectRatio="none"
      >
        <path d={timeline.path(:idle(cause))}/>
      </svg>
    }
    <svg
      class="layer jobs"
      class.has-gaps={timeline.has_gaps()}
      viewBox="0 0 100 {@cores}"
      preserveAspectRatio="none"
    >
      for at, stage in timeline.schedule.build.stages key stage.id {
        <path data-stage={stage.id} d={timeline.path(:stage(at))}/>
      }
    </svg>
    if deadline < @finish {
      <div class="deadline" style.left="{percent(deadline, @finish)}%"><span>"Deadline"</span></div>
    }
    if @pointer is some((across, down)) and timeline.spot(across, down) is some(spot) {
      <Readout timeline={timeline} spot={spot}/>
    }
  </div>
}

view Readout(timeline: Timeline, spot: Spot) {
  live finish = timeline.schedule.finish
  live doing = match spot.activity {
    :stage(at) => timeline.schedule.build.stages[at].name
    :idle(cause) => cause.label
  }

  <div
    class="readout"
    class.flipped={2 * spot.time > @finish}
    style.left="{percent(spot.time, @finish)}%"
  >
    <div role="status" style.top="{percent(2 * spot.core - 1, 2 * timeline.lanes.size)}%">
      <b>"Core {spot.core}: {@doing}"</b>
      <span>"At {time_text(spot.time)}"</span>
      <span>"{spot.period.busy} running, in {memory_text(spot.period.memory)}"</span>
      <small>"The arrow keys move this."</small>
    </div>
  </div>
}

view Legend(stages: [Stage]) {
  <ul class="legend" aria-label="Colors">
    for stage in stages {
      <li><i class="swatch" data-stage={stage.id}></i>{stage.name}</li>
    }
    for cause in Cause.all {
      <li class="muted"><i class="swatch idle" data-cause={cause}></i>{cause.label}</li>
    }
  </ul>
}
