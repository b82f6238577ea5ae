// What has been worked out from the plan, and which count is being looked at.
import worker
import ./editor
import ./entry
import ./forecast { Forecast }
import ./offer { Offer }
import ./outcome { Attempt, Outcome, start }
import ./plan { Plan }
import ./sweep { Sweep, Trial }

// The page lays out about this many batches at a time itself, so a small build's answer comes at
// once. The rest is left to a worker, so that editing stays quick.
const batches_per_frame = 20_000
const batches_per_report = 200_000

// While `progress` has a percentage, `outcome` is still that of an earlier plan.
pub var outcome: Outcome? = none
pub var progress: Int? = none

tested claim @progress is not none or (@outcome?.plan else editor.plan) == editor.plan

// It's kept even when it's half done, since a change of cores or deadline can use the same trials.
var sweep: Sweep? = none

task work_out {
  restart on editor.plan

  current = copy editor.plan
  @outcome = await outcome_of(current)
  @progress = none
}

fn outcome_of(current: Plan) -> Outcome {
  claim result.plan == current

  // The first count has a batch for every job, which may already be too many for a frame.
  var has_time = current.stages.sum(stage => Int(stage.jobs)) <= batches_per_frame
  loop {
    attempt = match start(current, @sweep) {
      :settled(settled) => return settled
      :under_way(started) => started
    }

    if attempt.is_done() { return attempt.outcome() }
    if has_time {
      @sweep = attempt.after(batches_per_frame).sweep
      has_time = false
    } else {
      @progress = attempt.percent_done()
      @sweep = await carried_on(attempt)
    }
  }
}

// If the worker's script can't be loaded, the page does the work between its frames.
fn carried_on(attempt: Attempt) -> Sweep {
  if await worker.run(() => attempt.after(batches_per_report).sweep) is some(further) {
    return further
  }

  _ = await Window.next_frame()
  attempt.after(batches_per_frame).sweep
}

// Waits for the answer to the plan as it is now, and takes that answer's offer. It does nothing if
// the plan changes again first.
pub action accept(offer: Offer) {
  restart if running

  // A screen reader can press a button while the focus is still in a field.
  await entry.finish()
  asked = copy editor.plan
  await until @outcome?.plan == asked or editor.plan != asked
  if editor.plan != asked { return }
  editor.change(offer.change(@outcome else return, asked) else return)
}

// The count that the person has chosen to look at, if any.
var picked: Int? = none

pub fn pick(count: Int?) { @picked = count }

// Until one is picked, it's the recommended count, or else the best that the machine can do.
pub fn shown_trial(forecast: Forecast) -> Trial {
  if @picked is some(count) and count <= forecast.sweep.tried() {
    return forecast.sweep.trial(count)
  }

  forecast.recommended() else forecast.fastest_within(forecast.cores)
}
