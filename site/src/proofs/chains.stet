// Why no schedule ends sooner than a chain. Nothing here is compiled.
part of chains

// No chain takes longer than the time ahead of its first stage.
pub proof fn is_within_time_ahead(stages: [Stage], pace: Pace, ahead: [Int], positions: [Size]) {
  require are_times_ahead(stages, pace, ahead)
    and is_chain(stages, positions)
    and positions.size > 0
  claim time_of(stages, pace, positions) <= ahead[positions[0]]

  if positions.size > 1 { is_within_time_ahead(stages, pace, ahead, positions[1..]) }
}

pub proof fn no_schedule_beats(stages: [Stage], pace: Pace, chain: Chain) {
  require is_real(stages, pace, chain)
  claim is_unbeatable(stages, pace, chain.time)

  prove every batches: List<Batch> {
    if runs_at_pace(stages, pace, batches) and chain.positions.size > 0 {
      any batch in batches { batch.end >= chain.time }
    }
  } by {
    ends_after_the_chain(stages, pace, batches, chain.positions)
  }
}

proof fn ends_after_the_chain(stages: [Stage], pace: Pace, batches: [Batch], positions: [Size]) {
  require runs_at_pace(stages, pace, batches) and is_chain(stages, positions) and positions.size > 0
  claim any batch in batches {
    batch.stage == positions[positions.size - 1] and batch.end >= time_of(stages, pace, positions)
  }

  last = positions.size - 1
  at = positions[last]
  from = time_of(stages, pace, positions[..last])
  if last > 0 {
    ends_after_the_chain(stages, pace, batches, positions[..last])
  }

  prove rules.jobs_started(batches, at) > 0
  if pace == :capped and stages[at].cap is some(cap) {
    earlier_rounds = rounds(stages[at].jobs, cap) - 1
    fills_one_round_at_a_time(stages, batches, at, cap, from, earlier_rounds)

    // The earlier rounds can't hold every job, so one starts after them.
    prove any batch in batches {
      batch.stage == at and batch.start >= from + earlier_rounds * stages[at].time
    }
  }
}

spec fn jobs_started_before(batches: [Batch], at: Size, time: Int) -> Int {
  batches.sum(batch => if batch.stage == at and batch.start < time { batch.jobs } else { 0 })
}

// The jobs that start during one round are all still running at its last moment.
proof fn fills_one_round_at_a_time(
  stages: [Stage],
  batches: [Batch],
  at: Size,
  cap: Int,
  from: Int,
  count: Size,
) {
  require runs_at_pace(stages, :capped, batches) and at < stages.size
  require stages[at].cap is some(own) and own == cap
  require every batch in batches { batch.stage != at or batch.start >= from }
  claim jobs_started_before(batches, at, from + count * stages[at].time) <= count * cap

  if count > 0 {
    end = from + count * stages[at].time
    fills_one_round_at_a_time(stages, batches, at, cap, from, count - 1)
    prove jobs_started_before(batches, at, end)
      <= jobs_started_before(batches, at, end - stages[at].time)
        + rules.jobs_running(batches, at, end - 1)
  }
}
