// What has been worked out from the plan.
import worker
import ./editor
import ./outcome { Attempt, Outcome, start }
import ./plan { Plan }
import ./sweep { Sweep }

// The page lays out about this many batches at a time itself, so a small build's answer comes at
// once. The rest is left to a worker, so that editing stays quick.
const batches_per_frame = 20_000
const batches_per_report = 200_000

// While `progress` has a percentage, `outcome` is still that of an earlier plan.
pub var outcome: Outcome? = none
pub var progress: Int? = none

tested claim @progress is not none or (@outcome?.plan else editor.plan) == editor.plan

// It's kept even when it's half done, since a change of cores or deadline can use the same trials.
var sweep: Sweep? = none

task work_out {
  restart on editor.plan

  current = copy editor.plan
  @outcome = await outcome_of(current)
  @progress = none
}

fn outcome_of(current: Plan) -> Outcome {
  claim result.plan == current

  // The first count has a batch for every job, which may already be too many for a frame.
  var has_time = current.stages.sum(stage => Int(stage.jobs)) <= batches_per_frame
  loop {
    attempt = match start(current, @sweep) {
      :settled(settled) => return settled
      :under_way(started) => started
    }

    if attempt.is_done() { return attempt.outcome() }
    if has_time {
      @sweep = attempt.after(batches_per_frame).sweep
      has_time = false
    } else {
      @progress = attempt.percent_done()
      @sweep = await carried_on(attempt)
    }
  }
}

// If the worker's script can't be loaded, the page does the work between its frames.
fn carried_on(attempt: Attempt) -> Sweep {
  if await worker.run(() => attempt.after(batches_per_report).sweep) is some(further) {
    return further
  }

  _ = await Window.next_frame()
  attempt.after(batches_per_frame).sweep
}
