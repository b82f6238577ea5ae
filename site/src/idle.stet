// Works out why cores stand idle in a schedule.
import ./rules { Batch }
import ./schedule { Schedule, filters_again }

part proofs/idle

pub table Cause | label: Str {
  memory        | "Short of memory"
  waiting       | "Waiting for a stage"
  no_jobs       | "No jobs left"
}

// An amount for each cause: cores at one moment, or cores multiplied by time over a whole build.
pub data Idle { memory: Int = 0, waiting: Int = 0, no_jobs: Int = 0 }

pub fn Idle.due_to(self, cause: Cause) -> Int {
  match cause {
    :memory => @memory
    :waiting => @waiting
    :no_jobs => @no_jobs
  }
}

pub fn Idle.total(self) -> Int { @memory + @waiting + @no_jobs }

// A stretch of time in which no job starts or ends. `memory` is how much is in use.
pub data Period { start: Int, end: Int, busy: Int, memory: Int, idle: Idle }

// The period's figures are what the schedule has going on at this time.
pub spec fn is_true_at(schedule: Schedule, period: Period, time: Int) -> Bool {
  idle_cores = schedule.cores - period.busy
  held_back = rules.jobs_held_back(schedule.build.stages, schedule.batches, time)
  is_any_blocked = rules.jobs_blocked(schedule.build.stages, schedule.batches, time) > 0
  period.busy == rules.cores_in_use(schedule.batches, time)
    and period.memory == rules.memory_in_use(schedule.batches, time)
    and period.idle.memory == min(idle_cores, held_back)
    and period.idle.waiting == (if is_any_blocked { idle_cores - period.idle.memory } else { 0 })
    and period.idle.memory + period.idle.waiting + period.idle.no_jobs == idle_cores
}

pub spec fn is_true_throughout(schedule: Schedule, period: Period) -> Bool {
  opaque
  every time in period.start..period.end { is_true_at(schedule, period, time) }
}

// The periods run from 0 to `end`, with no gap and no overlap.
pub spec fn cover(periods: [Period], end: Int) -> Bool {
  (every period in periods { 0 <= period.start < period.end })
    and (every at in 1..periods.size { periods[at].start == periods[at - 1].end })
    and if periods.is_empty() {
      end == 0
    } else {
      periods[0].start == 0 and periods[periods.size - 1].end == end
    }
}

// Memory is only blamed while a job is ready, and no job that's ready fits in what's left.
pub spec fn is_short_of_memory(schedule: Schedule, time: Int) -> Bool {
  stages = schedule.build.stages
  free = schedule.build.memory - rules.memory_in_use(schedule.batches, time)
  (any batch in schedule.batches {
    batch.start > time and rules.is_ready(stages, schedule.batches, batch.stage, time)
  })
    and every batch in schedule.batches {
      if batch.start > time and rules.is_ready(stages, schedule.batches, batch.stage, time) {
        stages[batch.stage].memory > free
      }
    }
}

// A job that's ready only leaves a core idle if it doesn't fit, so memory is blamed for one core
// for each such job. More memory wouldn't give the other cores anything to do.
fn blame(idle_cores: Int, ready_jobs: Int, blocked_jobs: Int) -> Idle {
  claim result.memory + result.waiting + result.no_jobs == idle_cores

  memory = min(idle_cores, ready_jobs)
  rest = idle_cores - memory
  if blocked_jobs > 0 { Idle { memory, waiting: rest } } else { Idle { memory, no_jobs: rest } }
}

// Cuts a schedule into periods, from its start to its finish.
pub fn periods(schedule: Schedule) -> List<Period> {
  claim terminates
  claim cover(result, schedule.finish)
  claim every period in result { is_true_throughout(schedule, period) }
  claim every period in result {
    every time in period.start..period.end {
      if period.idle.memory > 0 { is_short_of_memory(schedule, time) }
    }
  }

  releases = release_times(schedule)
  all_jobs = releases.sum(release => release.jobs)
  var found = List<Period>(), running = List<Batch>(), now = 0, next = 0, started = 0
  while now < schedule.finish {
    invariant cover(found, now) and 0 <= now <= schedule.finish
    invariant every period in found { is_true_throughout(schedule, period) }
    invariant has_reached(schedule, now, next, running, started)
    decreases schedule.finish - now

    while schedule.batches.get(next) is some(batch) and batch.start == now {
      invariant has_reached(schedule, now, next, running, started)

      running.push(batch)
      started += batch.jobs
      next += 1
    }

    // The schedule has no gap, so something is always running.
    proof something_runs(schedule, now, next, running, started)
    end = running.min_by(batch => batch.end)?.end else never
    (busy, memory) = (running.sum(batch => batch.jobs), running.sum(batch => batch.memory))
    released = releases.sum(release => if release.time <= now { release.jobs } else { 0 })
    idle = blame(schedule.cores - busy, released - started, all_jobs - released)
    found.push(Period { start: now, end, busy, memory, idle })
    proof nothing_happens_until(schedule, now, next, running, started, end)
    proof is_read_truly(schedule, releases, next, running, started, found[found.size - 1])
    proof filters_again(schedule.batches[..next], now, end)
    running.retain(batch => batch.end > end)
    now = end
  }

  proof memory_is_blamed_fairly(schedule, found)
  found
}

// When a stage has nothing more to wait for, and how many jobs that makes ready.
data Release { time: Int, jobs: Int }

fn release_times(schedule: Schedule) -> List<Release> {
  claim are_the_releases(schedule, result)

  var ends = List.filled(schedule.build.stages.size, 0)
  for done, batch in schedule.batches {
    invariant are_last_ends(schedule.batches[..done], ends)
      and ends.size == schedule.build.stages.size

    ends[batch.stage] = max(ends[batch.stage], batch.end)
  }

  schedule.build.stages.map(stage => Release {
    time: latest(ends, stage.waits_for),
    jobs: stage.jobs,
  })
}

fn latest(ends: [Int], stages: [Size]) -> Int {
  proved require every at in stages { at < ends.size }
  claim every at in stages { ends[at] <= result }
  claim result == 0 or any at in stages { ends[at] == result }
  claim never panics

  var time = 0
  for at in stages { time = max(time, ends[at]) }
  time
}

pub fn idle_time(periods: [Period]) -> Idle {
  claim result.memory == periods.sum(period => period.idle.memory * (period.end - period.start))
  claim result.waiting == periods.sum(period => period.idle.waiting * (period.end - period.start))
  claim result.no_jobs == periods.sum(period => period.idle.no_jobs * (period.end - period.start))

  var total = Idle {}
  for period in periods {
    length = period.end - period.start
    total.memory += period.idle.memory * length
    total.waiting += period.idle.waiting * length
    total.no_jobs += period.idle.no_jobs * length
  }

  total
}

pub fn peak_memory(periods: [Period]) -> Int {
  claim every period in periods { period.memory <= result }
  claim periods.is_empty() or any period in periods { period.memory == result }

  periods.map(period => period.memory).max() else 0
}
