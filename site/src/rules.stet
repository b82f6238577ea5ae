// The rules that every schedule has to keep, written without any of the scheduler's code.
import ./build { Build, is_more_urgent }
import ./plan { Stage }

// Jobs of one stage that start together, on a core each. `stage` is its position.
pub data Batch { stage: Size, jobs: Int, start: Int, end: Int, memory: Int }

// Each batch takes the time and the memory that its stage's jobs need.
pub spec fn are_true_to_stages(stages: [Stage], batches: [Batch]) -> Bool {
  every batch in batches {
    batch.stage < stages.size
      and batch.jobs >= 1
      and batch.start >= 0
      and batch.end == batch.start + stages[batch.stage].time
      and batch.memory >= 0
      and batch.memory == batch.jobs * stages[batch.stage].memory
  }
}

pub spec fn jobs_started(batches: [Batch], stage: Int) -> Int {
  batches.sum(batch => if batch.stage == stage { batch.jobs } else { 0 })
}

pub spec fn runs_every_job_once(stages: [Stage], batches: [Batch]) -> Bool {
  every at in 0..stages.size { jobs_started(batches, at) == stages[at].jobs }
}

// No job starts until every job of the stages that it waits for has ended.
pub spec fn keeps_the_waits(stages: [Stage], batches: [Batch]) -> Bool {
  every later in batches {
    every earlier in batches {
      later.stage < stages.size
        and if stages[later.stage].waits_for.has(earlier.stage) { earlier.end <= later.start }
    }
  }
}

pub spec fn memory_in_use(batches: [Batch], time: Int) -> Int {
  batches.sum(batch => if batch.start <= time < batch.end { batch.memory } else { 0 })
}

pub spec fn cores_in_use(batches: [Batch], time: Int) -> Int {
  batches.sum(batch => if batch.start <= time < batch.end { batch.jobs } else { 0 })
}

pub spec fn jobs_running(batches: [Batch], at: Int, time: Int) -> Int {
  batches.sum(batch => if batch.stage == at and batch.start <= time < batch.end {
    batch.jobs
  } else {
    0
  })
}

// No stage ever runs more jobs at once than its cap.
pub spec fn keeps_the_caps(stages: [Stage], batches: [Batch]) -> Bool {
  every at, stage in stages {
    every time: Int {
      if stage.cap is some(cap) { jobs_running(batches, at, time) <= cap }
    }
  }
}

pub spec fn is_at_cap(stages: [Stage], batches: [Batch], at: Size, time: Int) -> Bool {
  at < stages.size and stages[at].cap is some(cap) and jobs_running(batches, at, time) >= cap
}

// `finish` is when the last job ends, or 0 if there are none.
pub spec fn is_finish(batches: [Batch], finish: Int) -> Bool {
  (every batch in batches { batch.end <= finish })
    and if batches.is_empty() {
      finish == 0
    } else {
      any batch in batches { batch.end == finish }
    }
}

// The batches are listed as they start, and each starts at the outset or just as another ends.
pub spec fn follow_on(batches: [Batch]) -> Bool {
  (every later in 0..batches.size {
    every earlier in 0..later { batches[earlier].start <= batches[later].start }
  })
    and every batch in batches {
      batch.start == 0 or any other in batches { other.end == batch.start }
    }
}

// Every job of the stages that this one waits for has ended.
pub spec fn is_ready(stages: [Stage], batches: [Batch], at: Size, time: Int) -> Bool {
  at < stages.size and every batch in batches {
    if stages[at].waits_for.has(batch.stage) { batch.end <= time }
  }
}

// These batches leave no core, too little memory or no room under its cap for one more of the
// stage's jobs.
pub spec fn leave_no_room(build: Build, cores: Int, batches: [Batch], at: Size, time: Int) -> Bool {
  at < build.stages.size
    and (cores_in_use(batches, time) >= cores
      or memory_in_use(batches, time) + build.stages[at].memory > build.memory
      or is_at_cap(build.stages, batches, at, time))
}

// A core is never idle while a job that's ready would fit.
pub spec fn wastes_no_core(build: Build, cores: Int, batches: [Batch]) -> Bool {
  every later in batches {
    every time in 0..later.start {
      if is_ready(build.stages, batches, later.stage, time) {
        leave_no_room(build, cores, batches, later.stage, time)
      }
    }
  }
}

// The batches that a stage has to give way to: all but the less urgent ones that hadn't yet
// started.
pub spec fn ahead_of(build: Build, batches: [Batch], at: Size, time: Int) -> [Batch] {
  batches.filter(
    batch => batch.start < time or not is_more_urgent(build.times_ahead, at, batch.stage)
  )
}

// A job never starts in the place of a more urgent one that's ready and would fit.
pub spec fn goes_by_urgency(build: Build, cores: Int, batches: [Batch]) -> Bool {
  every later in batches {
    every time in 0..later.start {
      if is_ready(build.stages, batches, later.stage, time) {
        leave_no_room(build, cores, ahead_of(build, batches, later.stage, time), later.stage, time)
      }
    }
  }
}

// The jobs that could have started by this time, and haven't.
pub spec fn jobs_held_back(stages: [Stage], batches: [Batch], time: Int) -> Int {
  batches.sum(batch => if batch.start > time and is_ready(stages, batches, batch.stage, time) {
    batch.jobs
  } else {
    0
  })
}

pub spec fn jobs_unstarted(batches: [Batch], at: Int, time: Int) -> Int {
  batches.sum(batch => if batch.stage == at and batch.start > time { batch.jobs } else { 0 })
}

// A stage's jobs that are held back, and that its cap wouldn't let start.
pub spec fn jobs_over_cap(stages: [Stage], batches: [Batch], at: Int, time: Int) -> Int {
  if 0 <= at < stages.size and stages[at].cap is some(cap) and is_ready(stages, batches, at, time) {
    max(0, jobs_unstarted(batches, at, time) - (cap - jobs_running(batches, at, time)))
  } else {
    0
  }
}

pub spec fn jobs_over_caps(stages: [Stage], batches: [Batch], time: Int) -> Int {
  range_list(0, stages.size).sum(at => jobs_over_cap(stages, batches, at, time))
}

// The jobs that still wait for another stage.
pub spec fn jobs_blocked(stages: [Stage], batches: [Batch], time: Int) -> Int {
  batches.sum(batch => if is_ready(stages, batches, batch.stage, time) { 0 } else { batch.jobs })
}
