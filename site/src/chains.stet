// What a chain of waiting stages is, written without any of the code that finds one.
import ./plan { Stage, rounds }
import ./rules { Batch }

// Whether a stage takes the time of one job, or of all the rounds that its cap makes it run in.
pub type Pace = uncapped | capped

// The least time that a stage can take.
pub fn span(stage: Stage, pace: Pace) -> Int {
  claim result >= stage.time

  if pace == :capped { rounds(stage.jobs, stage.cap) * stage.time } else { stage.time }
}

// Stages that each wait for the one before, and the time that they take in a row.
pub data Chain { positions: List<Size>, time: Int }

pub spec fn is_chain(stages: [Stage], positions: [Size]) -> Bool {
  (every at in positions { at < stages.size }) and every step in 1..positions.size {
    stages[positions[step]].waits_for.has(positions[step - 1])
  }
}

pub spec fn time_of(stages: [Stage], pace: Pace, positions: [Size]) -> Int {
  positions.sum(at => if at < stages.size { span(stages[at], pace) } else { 0 })
}

pub spec fn is_real(stages: [Stage], pace: Pace, chain: Chain) -> Bool {
  is_chain(stages, chain.positions) and chain.time == time_of(stages, pace, chain.positions)
}

pub spec fn is_longest(stages: [Stage], pace: Pace, chain: Chain) -> Bool {
  every other: List<Size> {
    if is_chain(stages, other) { time_of(stages, pace, other) <= chain.time }
  }
}

// A stage's time ahead is its own, plus the longest of those of the stages that wait for it.
pub spec fn is_time_ahead(stages: [Stage], pace: Pace, ahead: [Int], at: Size) -> Bool {
  at < stages.size
    and ahead.size == stages.size
    and ahead[at] >= span(stages[at], pace)
    and (every next in 0..stages.size {
      if stages[next].waits_for.has(at) { ahead[at] >= span(stages[at], pace) + ahead[next] }
    })
    and (ahead[at] == span(stages[at], pace) or any next in 0..stages.size {
      stages[next].waits_for.has(at) and ahead[at] == span(stages[at], pace) + ahead[next]
    })
}

pub spec fn are_times_ahead(stages: [Stage], pace: Pace, ahead: [Int]) -> Bool {
  ahead.size == stages.size
    and every at in 0..stages.size { is_time_ahead(stages, pace, ahead, at) }
}

// No chain takes longer than the time ahead of its first stage.
pub proof fn is_within_time_ahead(stages: [Stage], pace: Pace, ahead: [Int], positions: [Size]) {
  require are_times_ahead(stages, pace, ahead)
    and is_chain(stages, positions)
    and positions.size > 0
  claim time_of(stages, pace, positions) <= ahead[positions[0]]

  if positions.size > 1 { is_within_time_ahead(stages, pace, ahead, positions[1..]) }
}

// No schedule that runs every job and keeps the waits, and at a capped pace the caps too, ends
// sooner than this. That's on any machine and by any scheduler, since nothing here limits the cores
// or the memory, or says how to choose.
pub spec fn is_unbeatable(stages: [Stage], pace: Pace, time: Int) -> Bool {
  every batches: List<Batch> {
    every finish: Int {
      if runs_at_pace(stages, pace, batches) and rules.is_finish(batches, finish) { finish >= time }
    }
  }
}

pub spec fn runs_the_stages(stages: [Stage], batches: [Batch]) -> Bool {
  rules.are_true_to_stages(stages, batches)
    and rules.runs_every_job_once(stages, batches)
    and rules.keeps_the_waits(stages, batches)
}

pub spec fn runs_at_pace(stages: [Stage], pace: Pace, batches: [Batch]) -> Bool {
  runs_the_stages(stages, batches) and (pace == :uncapped or rules.keeps_the_caps(stages, batches))
}

pub proof fn no_schedule_beats(stages: [Stage], pace: Pace, chain: Chain) {
  require is_real(stages, pace, chain)
  claim is_unbeatable(stages, pace, chain.time)

  prove every batches: List<Batch> {
    if runs_at_pace(stages, pace, batches) and chain.positions.size > 0 {
      any batch in batches { batch.end >= chain.time }
    }
  } by {
    ends_after_the_chain(stages, pace, batches, chain.positions)
  }
}

proof fn ends_after_the_chain(stages: [Stage], pace: Pace, batches: [Batch], positions: [Size]) {
  require runs_at_pace(stages, pace, batches) and is_chain(stages, positions) and positions.size > 0
  claim any batch in batches {
    batch.stage == positions[positions.size - 1] and batch.end >= time_of(stages, pace, positions)
  }

  last = positions.size - 1
  at = positions[last]
  from = time_of(stages, pace, positions[..last])
  if last > 0 {
    ends_after_the_chain(stages, pace, batches, positions[..last])
  }

  prove rules.jobs_started(batches, at) > 0
  if pace == :capped and stages[at].cap is some(cap) {
    earlier_rounds = rounds(stages[at].jobs, cap) - 1
    fills_one_round_at_a_time(stages, batches, at, cap, from, earlier_rounds)

    // The earlier rounds can't hold every job, so one starts after them.
    prove any batch in batches {
      batch.stage == at and batch.start >= from + earlier_rounds * stages[at].time
    }
  }
}

spec fn jobs_started_before(batches: [Batch], at: Size, time: Int) -> Int {
  batches.sum(batch => if batch.stage == at and batch.start < time { batch.jobs } else { 0 })
}

// The jobs that start during one round are all still running at its last moment.
proof fn fills_one_round_at_a_time(
  stages: [Stage],
  batches: [Batch],
  at: Size,
  cap: Int,
  from: Int,
  count: Size,
) {
  require runs_at_pace(stages, :capped, batches) and at < stages.size
  require stages[at].cap is some(own) and own == cap
  require every batch in batches { batch.stage != at or batch.start >= from }
  claim jobs_started_before(batches, at, from + count * stages[at].time) <= count * cap

  if count > 0 {
    end = from + count * stages[at].time
    fills_one_round_at_a_time(stages, batches, at, cap, from, count - 1)
    prove jobs_started_before(batches, at, end)
      <= jobs_started_before(batches, at, end - stages[at].time)
        + rules.jobs_running(batches, at, end - 1)
  }
}
