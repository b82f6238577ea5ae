import ./plan { Change }
import ./samples { Sketch, Small, sketched_with_caps }

fn work_out(plan: Plan, edit kept: Sweep?) -> Outcome {
  match start(plan, kept) {
    :settled(outcome) => outcome
    :under_way(started) => {
      var attempt = started
      while not attempt.is_done() { attempt = attempt.after(50) }
      kept = copy attempt.sweep
      attempt.outcome()
    }
  }
}

// 40 cores need twice as many counts as the others do, and 4 units of memory are often too few.
type Edit =
  | few_cores(Small)
  | many_cores
  | memory(Small)
  | set_aside(Small)
  | deadline(Small)
  | jobs(Small)
  | cap(Small)
  | remove

type Edits = List<Edit> where it.size <= 6

fn Edit.change(self) -> Change {
  match self {
    :few_cores(cores) => :cores(cores)
    :many_cores => :cores(40)
    :memory(memory) => :memory(3 + memory)
    :set_aside(amount) => :set_aside(amount - 1)
    :deadline(minutes) => :deadline(minutes)
    :jobs(jobs) => :stage(0, :jobs(jobs))
    :cap(cap) => :stage(0, :cap(cap))
    :remove => :remove_stage(1)
  }
}

test "the answer doesn't depend on the plans that came before" (
  sketches: List<Sketch>,
  edits: Edits,
) {
  var plan = Plan(sketched_with_caps(sketches), 2, 7, 1), kept: Sweep? = none
  for made in edits {
    plan.apply(made.change())
    var nothing: Sweep? = none
    expect work_out(plan, edit kept) == work_out(plan, edit nothing)
  }
}

test "trials are kept through a change of cores or deadline, and no other" {
  (change, trials_kept) = each(
    (Change.cores(40), 64),
    (Change.deadline(9), 64),
    (Change.memory(8), 0),
    (Change.set_aside(1), 0),
    (Change.stage(0, :time(2)), 0),
    (Change.stage(0, :cap(2)), 0),
  )
  var plan = Plan(samples.stages_of([(3, 1, 1, [])]), 2, 7, 1), kept: Sweep? = none
  _ = work_out(plan, edit kept)
  plan.apply(change)
  expect start(plan, kept) is :under_way(attempt) and attempt.sweep.tried() == trials_kept
}

// Jobs have 4 on both machines, but with twice the memory they have 8 on one and 12 on the other.
test "trials aren't kept for another machine that leaves jobs as much" {
  var plan = Plan(samples.stages_of([(12, 1, 1, [])]), 12, 4, 1), kept: Sweep? = none
  expect work_out(plan, edit kept).answer is :ready(before) and before.finish_with(:memory) == 2
  plan.apply(:memory(8))
  plan.apply(:set_aside(4))
  expect work_out(plan, edit kept).answer is :ready(after) and after.finish_with(:memory) == 1
}

test "a job is too large if it needs more than is left, even if nothing is" {
  set_aside = each(5, 6, 7, 8)
  named: List<Size> = if set_aside == 5 { [2] } else { [1, 2] }
  var plan = Plan(samples.stages_of([(1, 1, 0, []), (1, 1, 2, []), (1, 1, 3, [])]), 2, 7, 1)
  plan.apply(:set_aside(set_aside))
  expect start(plan, none) is :settled(outcome) and outcome.answer == :impossible(:too_large(named))
}
