import ./plan { Change }
import ./samples { Sketch, Small, sketched_with_caps }

fn work_out(plan: Plan, edit kept: Sweep?) -> Outcome {
  match start(plan, kept) {
    :settled(outcome) => outcome
    :under_way(started) => {
      var attempt = started
      while not attempt.is_done() { attempt = attempt.after(50) }
      kept = copy attempt.sweep
      attempt.outcome()
    }
  }
}

// 40 cores need twice as many counts as the others do, and 4 units of memory are often too few.
type Edit =
  | few_cores(Small)
  | many_cores
  | memory(Small)
  | deadline(Small)
  | jobs(Small)
  | cap(Small)
  | remove

type Edits = List<Edit> where it.size <= 6

fn Edit.change(self) -> Change {
  match self {
    :few_cores(cores) => :cores(cores)
    :many_cores => :cores(40)
    :memory(memory) => :memory(3 + memory)
    :deadline(minutes) => :deadline(minutes)
    :jobs(jobs) => :stage(0, :jobs(jobs))
    :cap(cap) => :stage(0, :cap(cap))
    :remove => :remove_stage(1)
  }
}

test "the answer doesn't depend on the plans that came before" (
  sketches: List<Sketch>,
  edits: Edits,
) {
  var plan = Plan(sketched_with_caps(sketches), 2, 7, 1), kept: Sweep? = none
  for made in edits {
    plan.apply(made.change())
    var nothing: Sweep? = none
    expect work_out(plan, edit kept) == work_out(plan, edit nothing)
  }
}

test "trials are kept through a change of cores or deadline, and no other" {
  (change, trials_kept) = each(
    (Change.cores(40), 64),
    (Change.deadline(9), 64),
    (Change.memory(8), 0),
    (Change.stage(0, :time(2)), 0),
    (Change.stage(0, :cap(2)), 0),
  )
  var plan = Plan(samples.stages_of([(3, 1, 1, [])]), 2, 7, 1), kept: Sweep? = none
  _ = work_out(plan, edit kept)
  plan.apply(change)
  expect start(plan, kept) is :under_way(attempt) and attempt.sweep.trials.size == trials_kept
}
