// Why no schedule needs more memory than `most_memory` says. Nothing here is compiled.
part of demand

spec fn is_over(batches: [Batch], at: Size, time: Int) -> Bool {
  every batch in batches { batch.stage != at or batch.end <= time }
}

// Of the stages in `among`, `finished` has just those that are over at this time.
spec fn are_finished(batches: [Batch], time: Int, among: [Size], finished: [Size]) -> Bool {
  (every at in finished { among.has(at) })
    and every at in among { finished.has(at) == is_over(batches, at, time) }
}

spec fn has_every_moment(stages: [Stage], among: [Size], sets: [List<Size>]) -> Bool {
  every batches: List<Batch> {
    every time: Int {
      if runs_the_stages(stages, batches) {
        any finished in sets { are_finished(batches, time, among, finished) }
      }
    }
  }
}

// A stage is only over once those that it waits for are.
proof fn ends_after_its_waits(stages: [Stage], batches: [Batch], time: Int, at: Size) {
  require runs_the_stages(stages, batches) and at < stages.size and is_over(batches, at, time)
  claim every other in stages[at].waits_for { is_over(batches, other, time) }
}

// The jobs that are running are few enough, and all could be once just these stages have finished.
spec fn is_possible(
  stages: [Stage],
  finished: [Size],
  count: Int,
  batches: [Batch],
  time: Int,
) -> Bool {
  runs_the_stages(stages, batches)
    and rules.cores_in_use(batches, time) <= count
    and every batch in batches {
      if batch.start <= time < batch.end { can_run(stages, finished, batch.stage) }
    }
}

spec fn is_enough_after(stages: [Stage], finished: [Size], count: Int, memory: Int) -> Bool {
  every batches: List<Batch> {
    every time: Int {
      if is_possible(stages, finished, count, batches, time) {
        rules.memory_in_use(batches, time) <= memory
      }
    }
  }
}

spec fn jobs_running(batches: [Batch], time: Int, among: [Size]) -> Int {
  batches.sum(batch => if batch.start <= time < batch.end and among.has(batch.stage) {
    batch.jobs
  } else {
    0
  })
}

spec fn memory_running(batches: [Batch], time: Int, among: [Size]) -> Int {
  batches.sum(batch => if batch.start <= time < batch.end and among.has(batch.stage) {
    batch.memory
  } else {
    0
  })
}

// No schedule runs more than `jobs` of these stages' jobs. One that runs fewer is short of `memory`
// by at least `size` for each, so it can't catch up with jobs that are no larger than that.
spec fn stays_behind(
  batches: [Batch],
  time: Int,
  among: [Size],
  jobs: Int,
  memory: Int,
  size: Int,
) -> Bool {
  missing = jobs - jobs_running(batches, time, among)
  missing >= 0 and memory_running(batches, time, among) + missing * size <= memory
}

proof fn adds_a_stage(stages: [Stage], batches: [Batch], time: Int, among: [Size], at: Size) {
  spec added = jobs_running(batches, time, [at])

  require rules.are_true_to_stages(stages, batches) and at < stages.size and not among.has(at)

  claim 0 <= added <= rules.jobs_started(batches, at)
  claim jobs_running(batches, time, among + [at]) == jobs_running(batches, time, among) + added
  claim jobs_running(batches, time, among + [at]) <= rules.cores_in_use(batches, time)
  claim memory_running(batches, time, among + [at])
    == memory_running(batches, time, among) + added * stages[at].memory

  if batches.size > 0 {
    adds_a_stage(stages, batches[..batches.size - 1], time, among, at)
  }
}

spec fn size_at(stages: [Stage], order: [Size], rank: Int) -> Int {
  if 0 <= rank < order.size and order[rank] < stages.size {
    Int(stages[order[rank]].memory)
  } else {
    0
  }
}

// Every possible schedule stays behind, once the first `rank` stages have been looked at.
spec fn leads(
  stages: [Stage],
  finished: [Size],
  count: Int,
  order: [Size],
  rank: Int,
  jobs: Int,
  memory: Int,
) -> Bool {
  0 <= rank <= order.size and every batches: List<Batch> {
    every time: Int {
      if is_possible(stages, finished, count, batches, time) {
        stays_behind(batches, time, order[..rank], jobs, memory, size_at(stages, order, rank))
      }
    }
  }
}

proof fn keeps_the_lead(
  stages: [Stage],
  finished: [Size],
  count: Int,
  order: [Size],
  rank: Size,
  taken: Int,
  memory: Int,
  jobs: Int,
) {
  spec size = size_at(stages, order, rank)

  require rank < order.size and order[rank] < stages.size and not order[..rank].has(order[rank])
  require size_at(stages, order, rank + 1) <= size and taken <= count
  require leads(stages, finished, count, order, rank, taken, memory)
  require jobs
    == if can_run(stages, finished, order[rank]) {
      min(count - taken, stages[order[rank]].jobs)
    } else {
      0
    }

  claim leads(stages, finished, count, order, rank + 1, taken + jobs, memory + jobs * size)

  prove every batches: List<Batch> {
    every time: Int {
      if is_possible(stages, finished, count, batches, time) {
        stays_behind(batches, time, order[..rank + 1], taken + jobs, memory + jobs * size, size)
      }
    }
  } by {
    adds_a_stage(stages, batches, time, order[..rank], order[rank])
  }
}

proof fn leads_at_the_end(
  stages: [Stage],
  finished: [Size],
  count: Int,
  order: [Size],
  jobs: Int,
  memory: Int,
) {
  require leads(stages, finished, count, order, order.size, jobs, memory)
  require every at in 0..stages.size { order.has(at) }
  claim is_enough_after(stages, finished, count, memory)
}

proof fn adds_the_later_moments(build: Build, rank: Size, sets: [List<Size>], later: [List<Size>]) {
  require rank < build.order.size and has_every_moment(build.stages, build.order[..rank], sets)
  require every finished in sets {
    if can_run(build.stages, finished, build.order[rank]) {
      later.has(finished + [build.order[rank]])
    }
  }

  claim has_every_moment(build.stages, build.order[..rank + 1], sets + later)

  prove every batches: List<Batch> {
    every time: Int {
      if runs_the_stages(build.stages, batches) {
        any finished in sets + later {
          are_finished(batches, time, build.order[..rank + 1], finished)
        }
      }
    }
  } by {
    adds_one_moment(build, rank, sets, later, batches, time)
  }
}

proof fn adds_one_moment(
  build: Build,
  rank: Size,
  sets: [List<Size>],
  later: [List<Size>],
  batches: [Batch],
  time: Int,
) {
  require rank < build.order.size and runs_the_stages(build.stages, batches)
  require any finished in sets { are_finished(batches, time, build.order[..rank], finished) }
  require every finished in sets {
    if can_run(build.stages, finished, build.order[rank]) {
      later.has(finished + [build.order[rank]])
    }
  }

  claim any finished in sets + later {
    are_finished(batches, time, build.order[..rank + 1], finished)
  }

  at = build.order[rank]
  earlier = sets.first_where(finished => are_finished(batches, time, build.order[..rank], finished))
    else never
  prove not build.order[..rank].has(at)
  if is_over(batches, at, time) {
    ends_after_its_waits(build.stages, batches, time, at)
    prove are_finished(batches, time, build.order[..rank + 1], earlier + [at])
  }
}

proof fn covers_every_moment(build: Build, sets: [List<Size>], count: Int, memory: Int) {
  require has_every_moment(build.stages, build.order, sets)
  require every finished in sets { is_enough_after(build.stages, finished, count, memory) }
  claim is_enough(build.stages, count, memory)

  prove every batches: List<Batch> {
    every time: Int {
      if runs_the_stages(build.stages, batches) and rules.cores_in_use(batches, time) <= count {
        rules.memory_in_use(batches, time) <= memory
      }
    }
  } by {
    covers_one_moment(build, sets, count, memory, batches, time)
  }
}

proof fn covers_one_moment(
  build: Build,
  sets: [List<Size>],
  count: Int,
  memory: Int,
  batches: [Batch],
  time: Int,
) {
  require runs_the_stages(build.stages, batches) and rules.cores_in_use(batches, time) <= count
  require any finished in sets { are_finished(batches, time, build.order, finished) }
  require every finished in sets { is_enough_after(build.stages, finished, count, memory) }
  claim rules.memory_in_use(batches, time) <= memory

  finished = sets.first_where(it => are_finished(batches, time, build.order, it)) else never
  prove every batch in batches {
    if batch.start <= time < batch.end { can_run(build.stages, finished, batch.stage) }
  }

  prove is_possible(build.stages, finished, count, batches, time)
}
