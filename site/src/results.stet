// What has been worked out from the plan, and which count is being looked at.
import ./build { Build, Obstacle }
import ./document
import ./forecast { Forecast, counts_to_try }
import ./plan { Plan }
import ./sweep { Sweep, Trial }
import ./units { minute }

// A large build's sweep stops for a frame after about this many batches, so the page stays usable.
const batches_per_frame = 20_000

// An obstacle comes with the plan that it's about, since it names stages by their positions.
pub type Outcome = pending | no_stages | impossible(Plan, Obstacle) | ready(Forecast)

// While `progress` has a percentage, `outcome` is still that of an earlier plan.
pub var outcome = Outcome.pending
pub var progress: Int? = none

// It's kept even when it's half done, since a change of cores or deadline can use the same trials.
var sweep: Sweep? = none

task work_out {
  restart on document.plan

  current = copy document.plan
  @outcome = await outcome_of(current)
  @progress = none
}

fn outcome_of(current: Plan) -> Outcome {
  if current.stages.is_empty() { return :no_stages }
  build = Build(current.stages, current.memory) catch obstacle {
    return :impossible(current, obstacle)
  }

  var tried = if @sweep is some(sweep) and sweep.build == build { sweep } else { Sweep(build) }
  wanted = counts_to_try(current.cores)
  var effort = 0
  while tried.trials.size < wanted {
    if effort > batches_per_frame {
      @sweep = tried
      @progress = 100 * tried.trials.size / wanted
      _ = await Window.next_frame()
      effort = 0
    }

    effort += tried.try_next()
  }

  @sweep = tried
  :ready(Forecast(tried, current.cores, current.deadline_minutes * minute))
}

// The count that the person has chosen to look at, if any.
var picked: Int? = none

pub fn pick(count: Int?) { @picked = count }

// Until one is picked, it's the recommended count, or else the best that the machine can do.
pub fn shown_trial(forecast: Forecast) -> Trial {
  if @picked is some(count) and count <= forecast.trials.size { return forecast.trials[count - 1] }
  forecast.recommended() else forecast.fastest_within(forecast.cores)
}
