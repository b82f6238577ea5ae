// Works out why cores stand idle in a schedule.
import ./rules { Batch }
import ./schedule { Schedule }

pub table Cause | label: Str {
  memory        | "Short of memory"
  waiting       | "Waiting for a stage"
  no_jobs       | "No jobs left"
}

// An amount for each cause: cores at one moment, or cores multiplied by time over a whole build.
pub data Idle { memory: Int = 0, waiting: Int = 0, no_jobs: Int = 0 }

pub fn Idle.due_to(self, cause: Cause) -> Int {
  match cause {
    :memory => @memory
    :waiting => @waiting
    :no_jobs => @no_jobs
  }
}

pub fn Idle.total(self) -> Int { @memory + @waiting + @no_jobs }

// A stretch of time in which no job starts or ends. `memory` is how much is in use.
pub data Period { start: Int, end: Int, busy: Int, memory: Int, idle: Idle }

// A job that's ready only leaves a core idle if it doesn't fit, so memory is blamed for one core
// for each such job. More memory wouldn't give the other cores anything to do.
fn blame(idle_cores: Int, ready_jobs: Int, blocked_jobs: Int) -> Idle {
  claim result.memory + result.waiting + result.no_jobs == idle_cores

  memory = min(idle_cores, ready_jobs)
  rest = idle_cores - memory
  if blocked_jobs > 0 { Idle { memory, waiting: rest } } else { Idle { memory, no_jobs: rest } }
}

// Cuts a schedule into periods, from its start to its finish.
pub fn periods(schedule: Schedule) -> List<Period> {
  releases = release_times(schedule)
  all_jobs = releases.sum(release => release.jobs)
  var found = List<Period>(), running = List<Batch>(), now = 0, next = 0, started = 0
  while now < schedule.finish {
    running.retain(batch => batch.end > now)
    while schedule.batches.get(next) is some(batch) and batch.start == now {
      running.push(batch)
      started += batch.jobs
      next += 1
    }

    end = running.min_by(batch => batch.end)?.end else panic("the schedule has a gap")
    (busy, memory) = (running.sum(batch => batch.jobs), running.sum(batch => batch.memory))
    released = releases.sum(release => if release.time <= now { release.jobs } else { 0 })
    idle = blame(schedule.cores - busy, released - started, all_jobs - released)
    found.push(Period { start: now, end, busy, memory, idle })
    now = end
  }

  found
}

// When a stage has nothing more to wait for, and how many jobs that makes ready.
data Release { time: Int, jobs: Int }

fn release_times(schedule: Schedule) -> List<Release> {
  var ends = List.filled(schedule.build.stages.size, 0)
  for batch in schedule.batches { ends[batch.stage] = batch.end }
  schedule.build.stages.map(stage => {
    Release { time: stage.waits_for.map(other => ends[other]).max() else 0, jobs: stage.jobs }
  })
}

pub fn idle_time(periods: [Period]) -> Idle {
  var total = Idle {}
  for period in periods {
    length = period.end - period.start
    total.memory += period.idle.memory * length
    total.waiting += period.idle.waiting * length
    total.no_jobs += period.idle.no_jobs * length
  }

  total
}

pub fn peak_memory(periods: [Period]) -> Int { periods.map(period => period.memory).max() else 0 }
