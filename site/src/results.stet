// What has been worked out from the plan, and which count is being looked at.
import ./document
import ./forecast { Forecast }
import ./outcome { Outcome, start }
import ./plan { Plan }
import ./sweep { Sweep, Trial }

// A large build's sweep stops for a frame after about this many batches, so the page stays usable.
const batches_per_frame = 20_000

// While `progress` has a percentage, `outcome` is still that of an earlier plan.
pub var outcome: Outcome? = none
pub var progress: Int? = none

tested claim @progress is not none or (@outcome?.plan else document.plan) == document.plan

// It's kept even when it's half done, since a change of cores or deadline can use the same trials.
var sweep: Sweep? = none

task work_out {
  restart on document.plan

  current = copy document.plan
  @outcome = await outcome_of(current)
  @progress = none
}

fn outcome_of(current: Plan) -> Outcome {
  claim result.plan == current

  var attempt = match start(current, @sweep) {
    :settled(settled) => return settled
    :under_way(started) => started
  }

  var effort = 0
  while not attempt.is_done() {
    if effort > batches_per_frame {
      @sweep = attempt.sweep
      @progress = attempt.percent_done()
      _ = await Window.next_frame()
      effort = 0
    }

    effort += attempt.try_next()
  }

  @sweep = attempt.sweep
  attempt.outcome()
}

// The count that the person has chosen to look at, if any.
var picked: Int? = none

pub fn pick(count: Int?) { @picked = count }

// Until one is picked, it's the recommended count, or else the best that the machine can do.
pub fn shown_trial(forecast: Forecast) -> Trial {
  if @picked is some(count) and count <= forecast.trials.size { return forecast.trials[count - 1] }
  forecast.recommended() else forecast.fastest_within(forecast.cores)
}
