// What a chain of waiting stages is, written without any of the code that finds one.
import ./plan { Stage, rounds }
import ./rules { Batch }

part proofs/chains

// Whether a stage takes the time of one job, or of all the rounds that its cap makes it run in.
pub type Pace = uncapped | capped

// The least time that a stage can take.
pub fn span(stage: Stage, pace: Pace) -> Int {
  claim result >= stage.time

  if pace == :capped { rounds(stage.jobs, stage.cap) * stage.time } else { stage.time }
}

// Stages that each wait for the one before, and the time that they take in a row.
pub data Chain { positions: List<Size>, time: Int }

pub spec fn is_chain(stages: [Stage], positions: [Size]) -> Bool {
  (every at in positions { at < stages.size }) and every step in 1..positions.size {
    stages[positions[step]].waits_for.has(positions[step - 1])
  }
}

pub spec fn time_of(stages: [Stage], pace: Pace, positions: [Size]) -> Int {
  positions.sum(at => if at < stages.size { span(stages[at], pace) } else { 0 })
}

pub spec fn is_real(stages: [Stage], pace: Pace, chain: Chain) -> Bool {
  is_chain(stages, chain.positions) and chain.time == time_of(stages, pace, chain.positions)
}

pub spec fn is_longest(stages: [Stage], pace: Pace, chain: Chain) -> Bool {
  every other: List<Size> {
    if is_chain(stages, other) { time_of(stages, pace, other) <= chain.time }
  }
}

// A stage's time ahead is its own, plus the longest of those of the stages that wait for it.
pub spec fn is_time_ahead(stages: [Stage], pace: Pace, ahead: [Int], at: Size) -> Bool {
  at < stages.size
    and ahead.size == stages.size
    and ahead[at] >= span(stages[at], pace)
    and (every next in 0..stages.size {
      if stages[next].waits_for.has(at) { ahead[at] >= span(stages[at], pace) + ahead[next] }
    })
    and (ahead[at] == span(stages[at], pace) or any next in 0..stages.size {
      stages[next].waits_for.has(at) and ahead[at] == span(stages[at], pace) + ahead[next]
    })
}

pub spec fn are_times_ahead(stages: [Stage], pace: Pace, ahead: [Int]) -> Bool {
  ahead.size == stages.size
    and every at in 0..stages.size { is_time_ahead(stages, pace, ahead, at) }
}

// No schedule that runs every job and keeps the waits, and at a capped pace the caps too, ends
// sooner than this. That's on any machine and by any scheduler, since nothing here limits the cores
// or the memory, or says how to choose.
pub spec fn is_unbeatable(stages: [Stage], pace: Pace, time: Int) -> Bool {
  every batches: List<Batch> {
    every finish: Int {
      if runs_at_pace(stages, pace, batches) and rules.is_finish(batches, finish) { finish >= time }
    }
  }
}

pub spec fn runs_the_stages(stages: [Stage], batches: [Batch]) -> Bool {
  rules.are_true_to_stages(stages, batches)
    and rules.runs_every_job_once(stages, batches)
    and rules.keeps_the_waits(stages, batches)
}

pub spec fn runs_at_pace(stages: [Stage], pace: Pace, batches: [Batch]) -> Bool {
  runs_the_stages(stages, batches) and (pace == :uncapped or rules.keeps_the_caps(stages, batches))
}
