// The rules that every schedule has to keep, written without any of the scheduler's code.
import ./plan { Stage }

// Jobs of one stage that start together, on a core each. `stage` is its position.
pub data Batch { stage: Size, jobs: Int, start: Int, end: Int, memory: Int }

// Each batch takes the time and the memory that its stage's jobs need.
pub spec fn are_true_to_stages(stages: [Stage], batches: [Batch]) -> Bool {
  every batch in batches {
    batch.stage < stages.size
      and batch.jobs >= 1
      and batch.start >= 0
      and batch.end == batch.start + stages[batch.stage].time
      and batch.memory >= 0
      and batch.memory == batch.jobs * stages[batch.stage].memory
  }
}

pub spec fn jobs_started(batches: [Batch], stage: Int) -> Int {
  batches.sum(batch => if batch.stage == stage { batch.jobs } else { 0 })
}

pub spec fn runs_every_job_once(stages: [Stage], batches: [Batch]) -> Bool {
  every at in 0..stages.size { jobs_started(batches, at) == stages[at].jobs }
}

// No job starts until every job of the stages that it waits for has ended.
pub spec fn keeps_the_waits(stages: [Stage], batches: [Batch]) -> Bool {
  every later in batches {
    every earlier in batches {
      later.stage < stages.size
        and if stages[later.stage].waits_for.has(earlier.stage) { earlier.end <= later.start }
    }
  }
}

pub spec fn memory_in_use(batches: [Batch], time: Int) -> Int {
  batches.sum(batch => if batch.start <= time < batch.end { batch.memory } else { 0 })
}

pub spec fn cores_in_use(batches: [Batch], time: Int) -> Int {
  batches.sum(batch => if batch.start <= time < batch.end { batch.jobs } else { 0 })
}

// `finish` is when the last job ends, or 0 if there are none.
pub spec fn is_finish(batches: [Batch], finish: Int) -> Bool {
  (every batch in batches { batch.end <= finish })
    and if batches.is_empty() {
      finish == 0
    } else {
      any batch in batches { batch.end == finish }
    }
}
