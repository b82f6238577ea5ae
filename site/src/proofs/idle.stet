// Why the periods are true to their schedule. Nothing here is compiled.
part of idle

spec fn are_last_ends(batches: [Batch], ends: [Int]) -> Bool {
  (every batch in batches { batch.stage < ends.size and batch.end <= ends[batch.stage] })
    and every at, end in ends {
      end == 0 or any batch in batches { batch.stage == at and batch.end == end }
    }
}

spec fn is_release(schedule: Schedule, at: Size, time: Int) -> Bool {
  rules.is_ready(schedule.build.stages, schedule.batches, at, time)
    and (time == 0 or any batch in schedule.batches {
      schedule.build.stages[at].waits_for.has(batch.stage) and batch.end == time
    })
}

spec fn are_the_releases(schedule: Schedule, releases: [Release]) -> Bool {
  releases.size == schedule.build.stages.size and every at, release in releases {
    release.jobs == schedule.build.stages[at].jobs and is_release(schedule, at, release.time)
  }
}

// The first `next` batches have been taken in, and `running` has those of them that haven't ended.
spec fn has_reached(
  schedule: Schedule,
  now: Int,
  next: Int,
  running: [Batch],
  started: Int,
) -> Bool {
  0 <= next <= schedule.batches.size
    and (every at in 0..next { schedule.batches[at].start <= now })
    and (every at in next..schedule.batches.size { schedule.batches[at].start >= now })
    and running == schedule.batches[..next].filter(batch => batch.end > now)
    and started == schedule.batches[..next].sum(batch => batch.jobs)
}

// The first `next` batches have started by `start`, and no batch starts or ends before `end`.
spec fn is_quiet(batches: [Batch], next: Int, start: Int, end: Int) -> Bool {
  0 <= next <= batches.size
    and (every at in 0..next { batches[at].start <= start })
    and (every at in next..batches.size { batches[at].start >= end })
    and every batch in batches { batch.end <= start or batch.end >= end }
}

// The next batch starts just as an earlier one ends, and that one must be running.
proof fn nothing_happens_until(
  schedule: Schedule,
  now: Int,
  next: Int,
  running: [Batch],
  started: Int,
  end: Int,
) {
  spec batches = schedule.batches

  require now >= 0 and has_reached(schedule, now, next, running, started)
  require next == batches.size or batches[next].start != now
  require every batch in running { batch.end >= end }

  claim is_quiet(batches, next, now, end)
}

proof fn something_runs(schedule: Schedule, now: Int, next: Int, running: [Batch], started: Int) {
  require 0 <= now < schedule.finish and has_reached(schedule, now, next, running, started)
  require next == schedule.batches.size or schedule.batches[next].start != now
  claim not running.is_empty()
}

proof fn counts_what_runs(batches: [Batch], next: Int, start: Int, end: Int, time: Int) {
  require is_quiet(batches, next, start, end) and start <= time < end

  spec running = batches[..next].filter(batch => batch.end > start)
  claim rules.cores_in_use(batches, time) == running.sum(batch => batch.jobs)
  claim rules.memory_in_use(batches, time) == running.sum(batch => batch.memory)
  claim batches.sum(batch => if batch.start <= time { batch.jobs } else { 0 })
    == batches[..next].sum(batch => batch.jobs)

  prove batches == batches[..next] + batches[next..]
  prove rules.cores_in_use(batches[next..], time) == 0
  prove rules.memory_in_use(batches[next..], time) == 0
}

// Jobs can be counted by the stage or by the batch.
proof fn counts_by_stage(batches: [Batch], releases: [Release], time: Int) {
  require every at, release in releases { release.jobs == rules.jobs_started(batches, at) }
  claim releases.sum(release => if release.time <= time { release.jobs } else { 0 })
    == batches.sum(batch => if batch.stage < releases.size and releases[batch.stage].time <= time {
      batch.jobs
    } else {
      0
    })

  claim releases.sum(release => release.jobs)
    == batches.sum(batch => if batch.stage < releases.size { batch.jobs } else { 0 })

  if releases.size > 0 {
    counts_by_stage(batches, releases[..releases.size - 1], time)
  }
}

proof fn counts_what_waits(schedule: Schedule, releases: [Release], now: Int, time: Int) {
  spec batches = schedule.batches
  spec stages = schedule.build.stages

  require are_the_releases(schedule, releases) and 0 <= now <= time
  require every batch in batches { batch.end <= now or batch.end > time }

  spec released = releases.sum(release => if release.time <= now { release.jobs } else { 0 })
  claim rules.jobs_held_back(stages, batches, time)
    == released - batches.sum(batch => if batch.start <= time { batch.jobs } else { 0 })
  claim rules.jobs_blocked(stages, batches, time)
    == releases.sum(release => release.jobs) - released

  counts_by_stage(batches, releases, now)
  prove every at, release in releases {
    (release.time <= now) == rules.is_ready(stages, batches, at, time)
  }
}

// `unstarted` has how many of each stage's jobs aren't in the first `next` batches.
spec fn are_left(schedule: Schedule, next: Int, unstarted: [Int]) -> Bool {
  0 <= next <= schedule.batches.size
    and unstarted.size == schedule.build.stages.size
    and every at, left in unstarted {
      left + rules.jobs_started(schedule.batches[..next], at) == schedule.build.stages[at].jobs
    }
}

// What `count_over_caps` adds for one stage.
spec fn counted_over_cap(
  schedule: Schedule,
  releases: [Release],
  running: [Batch],
  unstarted: [Int],
  now: Int,
  at: Int,
) -> Int {
  if 0 <= at < min(schedule.build.stages.size, min(releases.size, unstarted.size))
      and schedule.build.stages[at].cap is some(cap)
      and releases[at].time <= now {
    max(0, unstarted[at] - (cap - rules.jobs_started(running, at)))
  } else {
    0
  }
}

spec fn counted_over_caps(
  schedule: Schedule,
  releases: [Release],
  running: [Batch],
  unstarted: [Int],
  now: Int,
) -> Int {
  range_list(0, schedule.build.stages.size)
    .sum(at => counted_over_cap(schedule, releases, running, unstarted, now, at))
}

proof fn counts_one_stage(batches: [Batch], next: Int, start: Int, end: Int, time: Int, at: Int) {
  require is_quiet(batches, next, start, end) and start <= time < end
  claim rules.jobs_running(batches, at, time)
    == rules.jobs_started(batches[..next].filter(batch => batch.end > start), at)
  claim rules.jobs_unstarted(batches, at, time) + rules.jobs_started(batches[..next], at)
    == rules.jobs_started(batches, at)
}

proof fn counts_what_caps_hold(
  schedule: Schedule,
  releases: [Release],
  next: Int,
  running: [Batch],
  unstarted: [Int],
  now: Int,
  end: Int,
  time: Int,
) {
  spec batches = schedule.batches
  spec stages = schedule.build.stages

  require are_the_releases(schedule, releases) and are_left(schedule, next, unstarted)
  require is_quiet(batches, next, now, end) and 0 <= now <= time < end
  require running == batches[..next].filter(batch => batch.end > now)

  claim rules.jobs_over_caps(stages, batches, time)
    == counted_over_caps(schedule, releases, running, unstarted, now)

  prove every at in 0..stages.size {
    rules.jobs_over_cap(stages, batches, at, time)
      == counted_over_cap(schedule, releases, running, unstarted, now, at)
  } by {
    counts_one_stage(batches, next, now, end, time, at)
  }
}

proof fn is_read_truly(
  schedule: Schedule,
  releases: [Release],
  next: Int,
  running: [Batch],
  started: Int,
  unstarted: [Int],
  period: Period,
) {
  require are_the_releases(schedule, releases) and period.start >= 0
  require has_reached(schedule, period.start, next, running, started)
  require is_quiet(schedule.batches, next, period.start, period.end)
  require are_left(schedule, next, unstarted)
  require period.busy == running.sum(batch => batch.jobs)
    and period.memory == running.sum(batch => batch.memory)

  spec released =
    releases.sum(release => if release.time <= period.start { release.jobs } else { 0 })
  spec idle_cores = schedule.cores - period.busy
  spec over_caps = counted_over_caps(schedule, releases, running, unstarted, period.start)
  spec rest = idle_cores - period.idle.memory - period.idle.cap

  require period.idle.memory == min(idle_cores, released - started - over_caps)
  require period.idle.cap == min(idle_cores - period.idle.memory, over_caps)
  require period.idle.waiting
    == if releases.sum(release => release.jobs) > released { rest } else { 0 }
  require period.idle.waiting + period.idle.no_jobs == rest

  claim is_true_throughout(schedule, period)

  prove every time in period.start..period.end { is_true_at(schedule, period, time) } by {
    counts_what_runs(schedule.batches, next, period.start, period.end, time)
    counts_what_waits(schedule, releases, period.start, time)
    counts_what_caps_hold(
      schedule, releases, next, running, unstarted, period.start, period.end, time,
    )
  }
}

// If no job is free to start, all those that are held back are over their caps. This goes through
// the first `count` stages.
proof fn are_all_over_caps(schedule: Schedule, time: Int, count: Size) {
  spec batches = schedule.batches
  spec stages = schedule.build.stages

  require count <= stages.size
    and every batch in batches { not is_free_to_start(schedule, batch, time) }

  claim held_back_among(stages, batches, time, count)
    <= range_list(0, count).sum(at => rules.jobs_over_cap(stages, batches, at, time))

  if count > 0 {
    last = count - 1
    are_all_over_caps(schedule, time, last)
    if rules.is_ready(stages, batches, last, time)
        and rules.is_at_cap(stages, batches, last, time) {
      prove held_back_among(stages, batches, time, count)
        == held_back_among(stages, batches, time, last) + rules.jobs_unstarted(batches, last, time)
    }
  }
}

spec fn held_back_among(stages: [Stage], batches: [Batch], time: Int, count: Int) -> Int {
  batches.sum(batch => {
    is_held = batch.start > time and rules.is_ready(stages, batches, batch.stage, time)
    if is_held and batch.stage < count { batch.jobs } else { 0 }
  })
}

proof fn is_blamed_fairly_at(schedule: Schedule, period: Period, time: Int) {
  require time >= 0 and is_true_at(schedule, period, time) and period.idle.memory > 0
  claim is_short_of_memory(schedule, time)

  if not schedule.batches.any(batch => is_free_to_start(schedule, batch, time)) {
    are_all_over_caps(schedule, time, schedule.build.stages.size)
  }
}

// This is where the blame depends on the scheduler's never wasting a core.
proof fn memory_is_blamed_fairly(schedule: Schedule, periods: [Period]) {
  require every period in periods { period.start >= 0 and is_true_throughout(schedule, period) }
  claim every period in periods {
    every time in period.start..period.end {
      if period.idle.memory > 0 { is_short_of_memory(schedule, time) }
    }
  } by {
    is_blamed_fairly_at(schedule, period, time)
  }
}
