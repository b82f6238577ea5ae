// Takes a plan to its answer, a count at a time, so that the page can pause in between.
import ./build { Build, Obstacle, are_the_too_large, are_uncapped, is_circle, is_set_by_its_stages }
import ./caps
import ./forecast { Forecast, Upgrade, counts_to_try }
import ./plan { Plan }
import ./rules { Batch }
import ./schedule { Schedule }
import ./sweep { Sweep }
import ./units { minute }

part proofs/set_aside, proofs/upgrades

pub type Answer = no_stages | impossible(Obstacle) | ready(Forecast)

// An answer, with the plan that it's about. An obstacle names that plan's stages by their
// positions.
pub type Outcome { pub readonly plan: Plan, pub readonly answer: Answer }
  claim (@answer is :no_stages) == @plan.stages.is_empty()
  claim (@answer is :impossible(:too_large(_)))
    == @plan.stages.any(it => it.memory > @plan.ram().for_jobs())
  claim if @answer is :impossible(:too_large(named)) {
    are_the_too_large(@plan.stages, @plan.ram().for_jobs(), named)
  }
  claim if @answer is :impossible(:circle(named)) { is_circle(@plan.stages, named) }
  claim if @answer is :ready(forecast) {
    is_build_of(@plan, forecast.sweep.build)
      and forecast.sweep.ram == @plan.ram()
      and forecast.cores == @plan.cores
      and forecast.deadline == @plan.deadline_minutes * minute
  }

spec fn is_build_of(plan: Plan, build: Build) -> Bool {
  build.stages == plan.stages and build.memory == plan.ram().for_jobs()
}

// A plan whose counts are being tried.
pub type Attempt { pub readonly plan: Plan, pub readonly sweep: Sweep }
  claim not @plan.stages.is_empty()
    and is_build_of(@plan, @sweep.build)
    and @sweep.ram == @plan.ram()

pub type Start = settled(Outcome) | under_way(Attempt)

// An earlier sweep is carried on if it's of the same build, as after a change of cores or deadline.
// It isn't enough that jobs have as much memory, since with twice the memory they may not.
pub fn start(plan: Plan, earlier: Sweep?) -> Start {
  claim match result {
    :settled(outcome) => outcome.plan == plan
    :under_way(attempt) => attempt.plan == plan
  }

  if plan.stages.is_empty() { return :settled(Outcome { plan, answer: :no_stages }) }
  ram = plan.ram()
  build = Build(plan.stages, ram.for_jobs()) catch obstacle {
    return :settled(Outcome { plan, answer: :impossible(obstacle) })
  }

  sweep = if earlier is some(kept) and kept.build == build and kept.ram == ram {
    kept
  } else {
    Sweep(build, ram)
  }

  :under_way(Attempt { plan, sweep })
}

fn Attempt.has_tried_all(self) -> Bool { @sweep.tried() >= counts_to_try(@plan.cores) }

// Safe settings and times with no caps are only needed for the machine and for one with twice its
// cores.
pub fn Attempt.is_done(self) -> Bool { @has_tried_all() and @sweep.compared() >= 2 * @plan.cores }

pub fn Attempt.percent_done(self) -> Int {
  (to_try, to_compare) = (counts_to_try(@plan.cores), 2 * @plan.cores)
  done = min(@sweep.tried(), to_try) + min(@sweep.compared(), to_compare)
  100 * done / (to_try + to_compare)
}

// Takes the sweep one step further, and returns the effort that took.
pub fn Attempt.try_next(edit self) -> Int {
  require not @is_done()
  claim @plan == old @plan and @sweep.steps() == old @sweep.steps() + 1

  if @has_tried_all() { @sweep.compare_next() } else { @sweep.try_next() }
}

// The attempt once it has had about this much more effort, or is done.
pub fn Attempt.after(take self, most_effort: Int) -> Attempt {
  claim result.plan == old @plan

  var attempt = self, effort = 0
  while not attempt.is_done() and effort <= most_effort { effort += attempt.try_next() }
  attempt
}

pub fn Attempt.outcome(self) -> Outcome {
  require @is_done()
  claim result.plan == @plan

  forecast = Forecast(@sweep, @plan.cores, @plan.deadline_minutes * minute)
  Outcome { plan: @plan, answer: :ready(forecast) }
}
