// Why no job waits without a reason. Nothing here is compiled.
part of schedule

// One of the stage's jobs was ready at that time, and didn't start.
spec fn Run.was_passed_over(self, at: Size, time: Int) -> Bool {
  at < @build.stages.size
    and (@unstarted[at] > 0 or any batch in @batches { batch.stage == at and batch.start > time })
    and every other in @build.stages[at].waits_for {
      @unstarted[other] == 0 and @last_ends[other] <= time
    }
}

spec fn is_crowded_out(build: Build, cores: Int, batches: [Batch], at: Size, time: Int) -> Bool {
  opaque
  rules.leave_no_room(build, cores, rules.ahead_of(build, batches, at, time), at, time)
}

spec fn Run.is_fair_to(self, at: Size, time: Int) -> Bool {
  if @was_passed_over(at, time) { is_crowded_out(@build, @cores, @batches, at, time) }
}

spec fn Run.is_fair_before(self, end: Int) -> Bool {
  every at in 0..@build.stages.size {
    every time in 0..end { @is_fair_to(at, time) }
  }
}

// The most urgent `count` stages have had their turn at this moment, and no others have.
spec fn Run.has_offered_room_to(self, count: Int) -> Bool {
  0 <= count <= @build.order.size
    and @is_fair_before(@now)
    and (every rank in 0..count { @is_fair_to(@build.order[rank], @now) })
    and every batch in @batches { batch.start < @now or @build.order[..count].has(batch.stage) }
}

spec fn has_started(before: Run, after: Run, at: Size, jobs: Int) -> Bool {
  at < before.build.stages.size
    and after.build == before.build
    and after.cores == before.cores
    and after.now == before.now
    and after.batches.size == before.batches.size + 1
    and after.batches == before.batches + [after.batches[before.batches.size]]
    and after.batches[before.batches.size].stage == at
    and after.batches[before.batches.size].start == before.now
    and after.unstarted == before.unstarted.with_item_at(at, before.unstarted[at] - jobs)
    and after.last_ends == before.last_ends.with_item_at(at, after.batches[before.batches.size].end)
    and rules.jobs_started(after.running, at) == rules.jobs_started(before.running, at) + jobs
    and after.free_cores == before.free_cores - jobs
    and after.free_memory == before.free_memory - jobs * before.build.stages[at].memory
}

proof fn stays_crowded_out(
  build: Build,
  cores: Int,
  batches: [Batch],
  added: Batch,
  at: Size,
  time: Int,
) {
  require is_crowded_out(build, cores, batches, at, time) and added.jobs >= 0 and added.memory >= 0
  claim is_crowded_out(build, cores, batches + [added], at, time)
}

// There's no core, no memory or no room under its cap for another of the stage's jobs.
spec fn Run.is_full_for(self, at: Size) -> Bool {
  at < @build.stages.size
    and (@free_cores == 0
      or @free_memory < @build.stages[at].memory
      or (@build.stages[at].cap is some(cap) and rules.jobs_started(@running, at) >= cap))
}

// Until the next job ends, what's in use is what the run has counted.
proof fn counts_what_is_in_use(run: Run, at: Size, time: Int) {
  require time >= run.now and every batch in run.running { batch.end > time }
  claim rules.cores_in_use(run.batches, time) == run.cores - run.free_cores
  claim rules.memory_in_use(run.batches, time) == run.build.memory - run.free_memory
  claim rules.jobs_running(run.batches, at, time) == rules.jobs_started(run.running, at)
}

proof fn is_crowded_out_by_all(run: Run, at: Size, time: Int) {
  require time >= run.now and every batch in run.running { batch.end > time }
  require run.is_full_for(at)
  require every batch in run.batches {
    batch.start < time or not is_more_urgent(run.build.times_ahead, at, batch.stage)
  }

  claim is_crowded_out(run.build, run.cores, run.batches, at, time)

  counts_what_is_in_use(run, at, time)
}

proof fn fewer_leave_more_room(build: Build, cores: Int, batches: [Batch], at: Size, time: Int) {
  require rules.are_true_to_stages(build.stages, batches)
  require is_crowded_out(build, cores, batches, at, time)
  claim rules.leave_no_room(build, cores, batches, at, time)
}

proof fn stays_fair_to(before: Run, after: Run, started: Size, jobs: Int, at: Size, time: Int) {
  require has_started(before, after, started, jobs) and 1 <= jobs <= before.unstarted[started]
  require time <= before.now and before.is_fair_to(at, time)
  claim after.is_fair_to(at, time)

  if after.was_passed_over(at, time) {
    stays_crowded_out(
      before.build,
      before.cores,
      before.batches,
      after.batches[before.batches.size],
      at,
      time,
    )
  }
}

proof fn offers_room(before: Run, after: Run, rank: Size, jobs: Int) {
  require rank < before.build.order.size and before.has_offered_room_to(rank)

  spec at = before.build.order[rank]

  require if jobs > 0 {
    has_started(before, after, at, jobs) and jobs <= before.unstarted[at]
  } else {
    after == before
  }

  require if after.was_passed_over(at, after.now) { after.is_full_for(at) }

  claim after.has_offered_room_to(rank + 1)

  if jobs > 0 {
    prove every other in 0..after.build.stages.size {
      every time in 0..=after.now {
        if before.is_fair_to(other, time) { after.is_fair_to(other, time) }
      }
    } by {
      stays_fair_to(before, after, at, jobs, other, time)
    }
  }

  prove every batch in after.batches {
    batch.start < after.now or after.build.order[..rank + 1].has(batch.stage)
  }

  if after.was_passed_over(at, after.now) { is_crowded_out_by_all(after, at, after.now) }
}

// Nothing changes until the next job ends.
proof fn stays_fair_until(run: Run, end: Int) {
  require run.is_fair_before(run.now + 1) and every batch in run.running { batch.end >= end }
  claim run.is_fair_before(end)

  prove every at in 0..run.build.stages.size {
    every time in run.now + 1..end {
      if run.was_passed_over(at, time) {
        is_crowded_out(run.build, run.cores, run.batches, at, time)
      }
    }
  } by {
    prove run.was_passed_over(at, run.now)
    fewer_leave_more_room(run.build, run.cores, run.batches, at, run.now)
    counts_what_is_in_use(run, at, run.now)
    is_crowded_out_by_all(run, at, time)
  }
}

proof fn was_fair_throughout(run: Run) {
  require run.is_fair_before(run.now + 1)
  claim rules.goes_by_urgency(run.build, run.cores, run.batches)
  claim rules.wastes_no_core(run.build, run.cores, run.batches)

  prove every later in run.batches {
    every time in 0..later.start {
      if rules.is_ready(run.build.stages, run.batches, later.stage, time) {
        is_crowded_out(run.build, run.cores, run.batches, later.stage, time)
          and rules.leave_no_room(run.build, run.cores, run.batches, later.stage, time)
      }
    }
  } by {
    prove run.was_passed_over(later.stage, time)
    prove run.is_fair_to(later.stage, time)
    fewer_leave_more_room(run.build, run.cores, run.batches, later.stage, time)
  }
}

pub proof fn filters_again(batches: [Batch], before: Int, now: Int) {
  require before <= now
  claim batches.filter(batch => batch.end > before).filter(batch => batch.end > now)
    == batches.filter(batch => batch.end > now)
}
