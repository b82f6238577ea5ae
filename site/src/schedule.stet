// Plays a build through. Whenever a core is free, it starts the most urgent job that is ready and
// fits, both in the memory that's left and under its stage's cap.
import ./build { Build, is_more_urgent }
import ./rules { Batch }

part proofs/schedule

// When each job of a build runs, if no more than `cores` may run at once.
pub type Schedule {
  pub readonly build: Build,
  pub readonly cores: Int,
  pub readonly batches: List<Batch>,
  pub readonly finish: Int,
}
  claim rules.are_true_to_stages(@build.stages, @batches)
  claim rules.runs_every_job_once(@build.stages, @batches)
  claim rules.keeps_the_waits(@build.stages, @batches)
  claim every time: Int { rules.memory_in_use(@batches, time) <= @build.memory }
  claim every time: Int { rules.cores_in_use(@batches, time) <= @cores }
  claim rules.keeps_the_caps(@build.stages, @batches)
  claim rules.is_finish(@batches, @finish)
  claim rules.follow_on(@batches)
  claim rules.wastes_no_core(@build, @cores, @batches)
  claim rules.goes_by_urgency(@build, @cores, @batches)

pub fn Schedule.new(build: Build, cores: Int) -> Schedule {
  require cores >= 1
  claim result.build == build and result.cores == cores
  claim terminates

  var run = Run(build, cores)
  loop {
    // Until now no job has waited without a reason, and nothing has yet started at this moment.
    invariant run.is_fair_before(run.now) and every batch in run.batches { batch.start < run.now }
    decreases run.steps_left()

    run.start_all_that_fit()
    if run.running.is_empty() { break }
    run.wait_for_next_end()
  }

  proof was_fair_throughout(run)
  Schedule { build, cores, batches: take run.batches, finish: run.now }
}

// A build that's part of the way through. For each stage, `unstarted` has how many jobs are still
// to start, and `last_ends` has when those that have started will all have ended.
type Run {
  build: Build,
  cores: Int,
  now: Int = 0,
  unstarted: List<Int>,
  last_ends: List<Int>,
  batches: List<Batch> = [],
  running: List<Batch> = [],
  free_cores: Int,
  free_memory: Int,
}
  claim @cores >= 1 and @now >= 0
  claim @unstarted.size == @build.stages.size and @last_ends.size == @build.stages.size
  claim rules.are_true_to_stages(@build.stages, @batches)
  claim every at, left in @unstarted {
    left >= 0 and rules.jobs_started(@batches, at) + left == @build.stages[at].jobs
  }
  // A stage that something has waited for is over for good.
  claim every batch in @batches {
    batch.start <= @now
      and batch.end <= @last_ends[batch.stage]
      and every other in @build.stages[batch.stage].waits_for {
        @unstarted[other] == 0 and @last_ends[other] <= batch.start
      }
  }
  claim @running == @batches.filter(batch => batch.end > @now)
  claim @free_cores >= 0 and @free_cores == @cores - @running.sum(batch => batch.jobs)
  claim @free_memory >= 0 and @free_memory == @build.memory - @running.sum(batch => batch.memory)
  claim every time: Int { rules.memory_in_use(@batches, time) <= @build.memory }
  claim every time: Int { rules.cores_in_use(@batches, time) <= @cores }
  claim rules.keeps_the_caps(@build.stages, @batches)
  claim rules.follow_on(@batches)
  // The clock and the stages' ends only ever show times at which jobs end.
  claim @now == 0 or any batch in @batches { batch.end == @now }
  claim every at, end in @last_ends {
    end == 0 or any batch in @batches { batch.stage == at and batch.end == end }
  }

fn Run.new(build: Build, cores: Int) -> Run {
  proved require cores >= 1

  Run {
    build,
    cores,
    unstarted: build.stages.map(stage => Int(stage.jobs)),
    last_ends: List.filled(build.stages.size, 0),
    free_cores: cores,
    free_memory: build.memory,
  }
}

// Each job has still to start and to end, and each running batch to end.
spec fn Run.steps_left(self) -> Int { 2 * @unstarted.sum() + @running.size }

fn Run.is_ready(self, at: Size) -> Bool {
  @build.stages[at].waits_for.all(other => @unstarted[other] == 0 and @last_ends[other] <= @now)
}

// How many of these batches' jobs are of one stage.
pub fn jobs_of(batches: [Batch], at: Size) -> Int {
  claim result == rules.jobs_started(batches, at)

  batches.sum(batch => if batch.stage == at { batch.jobs } else { 0 })
}

// How many of a stage's jobs could start now.
fn Run.room_for(self, at: Size) -> Int {
  var wanted = min(@unstarted[at], @free_cores)
  if wanted == 0 or not @is_ready(at) { return 0 }
  if @build.stages[at].cap is some(cap) { wanted = min(wanted, cap - jobs_of(@running, at)) }
  memory = @build.stages[at].memory
  if memory == 0 { wanted } else { min(wanted, @free_memory / memory) }
}

fn Run.start_all_that_fit(edit self) {
  proved require @is_fair_before(@now) and every batch in @batches { batch.start < @now }
  claim @is_fair_before(@now + 1)
  claim @build == old @build and @cores == old @cores
  claim @steps_left() <= old @steps_left()

  // The build never stalls with jobs still to run.
  claim if @running.is_empty() {
    every at in @build.order { @unstarted[at] == 0 }
  }

  for rank in 0..@build.order.size {
    invariant @build == old @build and @cores == old @cores
    invariant @steps_left() <= old @steps_left()
    invariant if @running.is_empty() {
      every at in @build.order[..rank] { @unstarted[at] == 0 }
    }

    invariant @has_offered_room_to(rank)

    spec before = self
    at = @build.order[rank]
    jobs = @room_for(at)

    prove every other in @build.stages[at].waits_for { @build.order[..rank].has(other) }
    prove if @running.is_empty() {
      every end in @last_ends { end <= @now }
    }

    // With nothing running, the stages that this one waits for are over, and its job fits.
    prove if @running.is_empty() {
      (every other in @build.stages[at].waits_for {
        @unstarted[other] == 0 and @last_ends[other] <= @now
      })
        and @free_cores == @cores
        and @free_memory == @build.memory
    }

    if jobs > 0 { @start(at, jobs) }
    proof offers_room(before, self, rank, jobs)
  }
}

fn Run.start(edit self, at: Size, jobs: Int) {
  proved require at < @build.stages.size and @is_ready(at)
  proved require 1 <= jobs <= min(@unstarted[at], @free_cores)
  proved require jobs * @build.stages[at].memory <= @free_memory
  proved require if @build.stages[at].cap is some(cap) {
    rules.jobs_started(@running, at) + jobs <= cap
  }

  claim @build == old @build and @cores == old @cores and not @running.is_empty()
  claim @steps_left() <= old @steps_left()
  claim has_started(old self, self, at, jobs)

  (time, memory) = (@build.stages[at].time, @build.stages[at].memory)
  batch = Batch { stage: at, jobs, start: @now, end: @now + time, memory: jobs * memory }
  @unstarted[at] -= jobs
  @last_ends[at] = batch.end
  @free_cores -= jobs
  @free_memory -= batch.memory
  @batches.push(batch)
  @running.push(batch)
}

fn Run.wait_for_next_end(edit self) {
  proved require not @running.is_empty() and @is_fair_before(@now + 1)
  claim @is_fair_before(@now) and every batch in @batches { batch.start < @now }
  claim @build == old @build and @cores == old @cores
  claim @steps_left() < old @steps_left()

  now = @running.min_by(batch => batch.end)?.end else never
  proof filters_again(@batches, @now, now)
  proof stays_fair_until(self, now)
  @now = now
  @running.retain(batch => batch.end > now)

  // Jobs that end only ever free cores and memory.
  prove @running.sum(batch => batch.jobs) <= (old @running).sum(batch => batch.jobs)
    and @running.sum(batch => batch.memory) <= (old @running).sum(batch => batch.memory)
  @free_cores = @cores - @running.sum(batch => batch.jobs)
  @free_memory = @build.memory - @running.sum(batch => batch.memory)
}
