// Works out why cores stand idle in a schedule.
import ./plan { Stage }
import ./rules { Batch }
import ./schedule { Schedule, filters_again, jobs_of }

part proofs/idle

pub table Cause | label: Str {
  memory        | "Short of memory"
  cap           | "Held by a cap"
  waiting       | "Waiting for a stage"
  no_jobs       | "No jobs left"
}

// An amount for each cause: cores at one moment, or cores multiplied by time over a whole build.
pub data Idle { memory: Int = 0, cap: Int = 0, waiting: Int = 0, no_jobs: Int = 0 }

pub fn Idle.due_to(self, cause: Cause) -> Int {
  match cause {
    :memory => @memory
    :cap => @cap
    :waiting => @waiting
    :no_jobs => @no_jobs
  }
}

pub fn Idle.total(self) -> Int { @memory + @cap + @waiting + @no_jobs }

// A stretch of time in which no job starts or ends. `memory` is how much is in use.
pub data Period { start: Int, end: Int, busy: Int, memory: Int, idle: Idle }

// The period's figures are what the schedule has going on at this time.
pub spec fn is_true_at(schedule: Schedule, period: Period, time: Int) -> Bool {
  idle_cores = schedule.cores - period.busy
  held_back = rules.jobs_held_back(schedule.build.stages, schedule.batches, time)
  over_caps = rules.jobs_over_caps(schedule.build.stages, schedule.batches, time)
  rest = idle_cores - period.idle.memory - period.idle.cap
  is_any_blocked = rules.jobs_blocked(schedule.build.stages, schedule.batches, time) > 0
  period.busy == rules.cores_in_use(schedule.batches, time)
    and period.memory == rules.memory_in_use(schedule.batches, time)
    and period.idle.memory == min(idle_cores, held_back - over_caps)
    and period.idle.cap == min(idle_cores - period.idle.memory, over_caps)
    and period.idle.waiting == (if is_any_blocked { rest } else { 0 })
    and period.idle.waiting + period.idle.no_jobs == rest
}

pub spec fn is_true_throughout(schedule: Schedule, period: Period) -> Bool {
  opaque
  every time in period.start..period.end { is_true_at(schedule, period, time) }
}

// The periods run from 0 to `end`, with no gap and no overlap.
pub spec fn cover(periods: [Period], end: Int) -> Bool {
  (every period in periods { 0 <= period.start < period.end })
    and (every at in 1..periods.size { periods[at].start == periods[at - 1].end })
    and if periods.is_empty() {
      end == 0
    } else {
      periods[0].start == 0 and periods[periods.size - 1].end == end
    }
}

// The batch is ready and hasn't started, though its stage's cap would let another job start.
pub spec fn is_free_to_start(schedule: Schedule, batch: Batch, time: Int) -> Bool {
  batch.start > time
    and rules.is_ready(schedule.build.stages, schedule.batches, batch.stage, time)
    and not rules.is_at_cap(schedule.build.stages, schedule.batches, batch.stage, time)
}

// Memory is only blamed while a job is free to start, and no such job fits in what's left.
pub spec fn is_short_of_memory(schedule: Schedule, time: Int) -> Bool {
  stages = schedule.build.stages
  free = schedule.build.memory - rules.memory_in_use(schedule.batches, time)
  (any batch in schedule.batches { is_free_to_start(schedule, batch, time) })
    and every batch in schedule.batches {
      if is_free_to_start(schedule, batch, time) { stages[batch.stage].memory > free }
    }
}

// A ready job that its cap would let start only leaves a core idle if it doesn't fit, so memory is
// blamed for one core for each such job. More memory wouldn't give the other cores anything to do.
fn blame(idle_cores: Int, ready_jobs: Int, over_caps: Int, blocked_jobs: Int) -> Idle {
  claim result.memory + result.cap + result.waiting + result.no_jobs == idle_cores

  memory = min(idle_cores, ready_jobs - over_caps)
  cap = min(idle_cores - memory, over_caps)
  rest = idle_cores - memory - cap
  if blocked_jobs > 0 {
    Idle { memory, cap, waiting: rest }
  } else {
    Idle { memory, cap, no_jobs: rest }
  }
}

// Cuts a schedule into periods, from its start to its finish.
pub fn periods(schedule: Schedule) -> List<Period> {
  claim terminates
  claim cover(result, schedule.finish)
  claim every period in result { is_true_throughout(schedule, period) }
  claim every period in result {
    every time in period.start..period.end {
      if period.idle.memory > 0 { is_short_of_memory(schedule, time) }
    }
  }

  releases = release_times(schedule)
  all_jobs = releases.sum(release => release.jobs)
  var found = List<Period>(), running = List<Batch>(), now = 0, next = 0, started = 0
  var unstarted = schedule.build.stages.map(stage => Int(stage.jobs))
  while now < schedule.finish {
    invariant cover(found, now) and 0 <= now <= schedule.finish
    invariant every period in found { is_true_throughout(schedule, period) }
    invariant has_reached(schedule, now, next, running, started)
    invariant are_left(schedule, next, unstarted)
    decreases schedule.finish - now

    while schedule.batches.get(next) is some(batch) and batch.start == now {
      invariant has_reached(schedule, now, next, running, started)
      invariant are_left(schedule, next, unstarted)

      running.push(batch)
      started += batch.jobs
      unstarted[batch.stage] -= batch.jobs
      next += 1
    }

    // The schedule has no gap, so something is always running.
    proof something_runs(schedule, now, next, running, started)
    end = running.min_by(batch => batch.end)?.end else never
    (busy, memory) = (running.sum(batch => batch.jobs), running.sum(batch => batch.memory))
    released = releases.sum(release => if release.time <= now { release.jobs } else { 0 })
    over_caps = count_over_caps(schedule, releases, running, unstarted, now)
    idle = blame(schedule.cores - busy, released - started, over_caps, all_jobs - released)
    found.push(Period { start: now, end, busy, memory, idle })
    proof nothing_happens_until(schedule, now, next, running, started, end)
    proof is_read_truly(
      schedule,
      releases,
      next,
      running,
      started,
      unstarted,
      found[found.size - 1],
    )
    proof filters_again(schedule.batches[..next], now, end)
    running.retain(batch => batch.end > end)
    now = end
  }

  proof memory_is_blamed_fairly(schedule, found)
  found
}

// How many of the jobs that are ready their caps wouldn't let start.
fn count_over_caps(
  schedule: Schedule,
  releases: [Release],
  running: [Batch],
  unstarted: [Int],
  now: Int,
) -> Int {
  proved require releases.size == schedule.build.stages.size and unstarted.size == releases.size
  claim result == counted_over_caps(schedule, releases, running, unstarted, now)

  var jobs = 0
  for at, stage in schedule.build.stages {
    invariant jobs == range_list(0, at)
      .sum(done => counted_over_cap(schedule, releases, running, unstarted, now, done))

    if stage.cap is some(cap) and releases[at].time <= now {
      jobs += max(0, unstarted[at] - (cap - jobs_of(running, at)))
    }
  }

  jobs
}

// When a stage has nothing more to wait for, and how many jobs that makes ready.
data Release { time: Int, jobs: Int }

fn release_times(schedule: Schedule) -> List<Release> {
  claim are_the_releases(schedule, result)

  var ends = List.filled(schedule.build.stages.size, 0)
  for done, batch in schedule.batches {
    invariant are_last_ends(schedule.batches[..done], ends)
      and ends.size == schedule.build.stages.size

    ends[batch.stage] = max(ends[batch.stage], batch.end)
  }

  schedule.build.stages.map(stage => Release {
    time: latest(ends, stage.waits_for),
    jobs: stage.jobs,
  })
}

fn latest(ends: [Int], stages: [Size]) -> Int {
  proved require every at in stages { at < ends.size }
  claim every at in stages { ends[at] <= result }
  claim result == 0 or any at in stages { ends[at] == result }
  claim never panics

  var time = 0
  for at in stages { time = max(time, ends[at]) }
  time
}

pub fn idle_time(periods: [Period]) -> Idle {
  claim result.memory == periods.sum(period => period.idle.memory * (period.end - period.start))
  claim result.cap == periods.sum(period => period.idle.cap * (period.end - period.start))
  claim result.waiting == periods.sum(period => period.idle.waiting * (period.end - period.start))
  claim result.no_jobs == periods.sum(period => period.idle.no_jobs * (period.end - period.start))

  var total = Idle {}
  for period in periods {
    length = period.end - period.start
    total.memory += period.idle.memory * length
    total.cap += period.idle.cap * length
    total.waiting += period.idle.waiting * length
    total.no_jobs += period.idle.no_jobs * length
  }

  total
}

pub fn peak_memory(periods: [Period]) -> Int {
  claim every period in periods { period.memory <= result }
  claim periods.is_empty() or any period in periods { period.memory == result }

  periods.map(period => period.memory).max() else 0
}
