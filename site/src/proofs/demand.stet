// Why no schedule needs more memory than `Demand` says. Nothing here is compiled.
part of demand

spec fn is_over(batches: [Batch], at: Size, time: Int) -> Bool {
  every batch in batches { batch.stage != at or batch.end <= time }
}

// Of the stages in `among`, `finished` has just those that are over at this time.
spec fn are_finished(batches: [Batch], time: Int, among: [Size], finished: [Size]) -> Bool {
  (every at in finished { among.has(at) })
    and every at in among { finished.has(at) == is_over(batches, at, time) }
}

spec fn has_every_moment(stages: [Stage], among: [Size], sets: [List<Size>]) -> Bool {
  every batches: List<Batch> {
    every time: Int {
      if runs_the_stages(stages, batches) {
        any finished in sets { are_finished(batches, time, among, finished) }
      }
    }
  }
}

// A stage is only over once those that it waits for are.
proof fn ends_after_its_waits(stages: [Stage], batches: [Batch], time: Int, at: Size) {
  require runs_the_stages(stages, batches) and at < stages.size and is_over(batches, at, time)
  claim every other in stages[at].waits_for { is_over(batches, other, time) }
}

proof fn adds_the_later_moments(build: Build, rank: Size, sets: [List<Size>], later: [List<Size>]) {
  require rank < build.order.size and has_every_moment(build.stages, build.order[..rank], sets)
  require every finished in sets {
    if can_run(build.stages, finished, build.order[rank]) {
      later.has(finished + [build.order[rank]])
    }
  }

  claim has_every_moment(build.stages, build.order[..rank + 1], sets + later)

  prove every batches: List<Batch> {
    every time: Int {
      if runs_the_stages(build.stages, batches) {
        any finished in sets + later {
          are_finished(batches, time, build.order[..rank + 1], finished)
        }
      }
    }
  } by {
    adds_one_moment(build, rank, sets, later, batches, time)
  }
}

proof fn adds_one_moment(
  build: Build,
  rank: Size,
  sets: [List<Size>],
  later: [List<Size>],
  batches: [Batch],
  time: Int,
) {
  require rank < build.order.size and runs_the_stages(build.stages, batches)
  require any finished in sets { are_finished(batches, time, build.order[..rank], finished) }
  require every finished in sets {
    if can_run(build.stages, finished, build.order[rank]) {
      later.has(finished + [build.order[rank]])
    }
  }

  claim any finished in sets + later {
    are_finished(batches, time, build.order[..rank + 1], finished)
  }

  at = build.order[rank]
  earlier = sets.first_where(finished => are_finished(batches, time, build.order[..rank], finished))
    else never
  prove not build.order[..rank].has(at)
  if is_over(batches, at, time) {
    ends_after_its_waits(build.stages, batches, time, at)
    prove are_finished(batches, time, build.order[..rank + 1], earlier + [at])
  }
}

spec fn is_largest_first(stages: [Stage], group: [Size]) -> Bool {
  (every at in group { at < stages.size }) and every later in 0..group.size {
    every earlier in 0..later {
      group[earlier] != group[later]
        and stages[group[earlier]].memory >= stages[group[later]].memory
    }
  }
}

spec fn runs_only(group: [Size], batches: [Batch], time: Int) -> Bool {
  every batch in batches {
    if batch.start <= time < batch.end { group.has(batch.stage) }
  }
}

// At any moment of any schedule, one group has all the stages that are running.
spec fn has_every_group(stages: [Stage], groups: [List<Size>]) -> Bool {
  every batches: List<Batch> {
    every time: Int {
      if runs_the_stages(stages, batches) {
        any group in groups { runs_only(group, batches, time) }
      }
    }
  }
}

spec fn has_all_that_can_run(stages: [Stage], finished: [Size], group: [Size]) -> Bool {
  every at in 0..stages.size {
    if can_run(stages, finished, at) { group.has(at) }
  }
}

proof fn covers_every_moment(build: Build, sets: [List<Size>], groups: [List<Size>]) {
  require has_every_moment(build.stages, build.order, sets)
  require every finished in sets {
    any group in groups { has_all_that_can_run(build.stages, finished, group) }
  }

  claim has_every_group(build.stages, groups)

  prove every batches: List<Batch> {
    every time: Int {
      if runs_the_stages(build.stages, batches) {
        any group in groups { runs_only(group, batches, time) }
      }
    }
  } by {
    covers_one_moment(build, sets, groups, batches, time)
  }
}

proof fn could_run_then(build: Build, finished: [Size], batches: [Batch], time: Int, batch: Batch) {
  require runs_the_stages(build.stages, batches) and batches.has(batch)
  require are_finished(batches, time, build.order, finished)
  claim if batch.start <= time < batch.end { can_run(build.stages, finished, batch.stage) }

  if batch.start <= time < batch.end {
    prove every other in build.stages[batch.stage].waits_for {
      build.order.has(other) and is_over(batches, other, time)
    }
  }
}

proof fn covers_one_moment(
  build: Build,
  sets: [List<Size>],
  groups: [List<Size>],
  batches: [Batch],
  time: Int,
) {
  require runs_the_stages(build.stages, batches)
  require any finished in sets { are_finished(batches, time, build.order, finished) }
  require every finished in sets {
    any group in groups { has_all_that_can_run(build.stages, finished, group) }
  }

  claim any group in groups { runs_only(group, batches, time) }

  finished = sets.first_where(it => are_finished(batches, time, build.order, it)) else never
  prove every batch in batches {
    if batch.start <= time < batch.end { can_run(build.stages, finished, batch.stage) }
  } by {
    could_run_then(build, finished, batches, time, batch)
  }
}

// The jobs that are running are few enough, and all of this group.
spec fn is_possible(
  stages: [Stage],
  group: [Size],
  limits: [Int],
  count: Int,
  batches: [Batch],
  time: Int,
) -> Bool {
  stays_within(stages, limits, count, batches, time) and runs_only(group, batches, time)
}

spec fn is_enough_for_group(
  stages: [Stage],
  group: [Size],
  limits: [Int],
  count: Int,
  memory: Int,
) -> Bool {
  every batches: List<Batch> {
    every time: Int {
      if is_possible(stages, group, limits, count, batches, time) {
        rules.memory_in_use(batches, time) <= memory
      }
    }
  }
}

spec fn jobs_among(batches: [Batch], time: Int, among: [Size]) -> Int {
  batches.sum(batch => if batch.start <= time < batch.end and among.has(batch.stage) {
    batch.jobs
  } else {
    0
  })
}

spec fn memory_among(batches: [Batch], time: Int, among: [Size]) -> Int {
  batches.sum(batch => if batch.start <= time < batch.end and among.has(batch.stage) {
    batch.memory
  } else {
    0
  })
}

// No schedule runs more than `jobs` of these stages' jobs. One that runs fewer is short of `memory`
// by at least `size` for each, so it can't catch up with jobs that are no larger than that.
spec fn stays_behind(
  batches: [Batch],
  time: Int,
  among: [Size],
  jobs: Int,
  memory: Int,
  size: Int,
) -> Bool {
  missing = jobs - jobs_among(batches, time, among)
  missing >= 0 and memory_among(batches, time, among) + missing * size <= memory
}

proof fn adds_a_stage(stages: [Stage], batches: [Batch], time: Int, among: [Size], at: Size) {
  spec added = rules.jobs_running(batches, at, time)

  require rules.are_true_to_stages(stages, batches) and at < stages.size and not among.has(at)

  claim added >= 0
  claim jobs_among(batches, time, among + [at]) == jobs_among(batches, time, among) + added
  claim jobs_among(batches, time, among + [at]) <= rules.cores_in_use(batches, time)
  claim memory_among(batches, time, among + [at])
    == memory_among(batches, time, among) + added * stages[at].memory

  if batches.size > 0 {
    adds_a_stage(stages, batches[..batches.size - 1], time, among, at)
  }
}

spec fn size_at(stages: [Stage], group: [Size], rank: Int) -> Int {
  if 0 <= rank < group.size and group[rank] < stages.size {
    Int(stages[group[rank]].memory)
  } else {
    0
  }
}

// Every possible schedule stays behind, once the first `rank` stages have been looked at.
spec fn leads(
  stages: [Stage],
  group: [Size],
  limits: [Int],
  count: Int,
  rank: Int,
  jobs: Int,
  memory: Int,
) -> Bool {
  0 <= rank <= group.size and every batches: List<Batch> {
    every time: Int {
      if is_possible(stages, group, limits, count, batches, time) {
        stays_behind(batches, time, group[..rank], jobs, memory, size_at(stages, group, rank))
      }
    }
  }
}

proof fn keeps_the_lead(
  stages: [Stage],
  group: [Size],
  limits: [Int],
  count: Int,
  rank: Size,
  taken: Int,
  memory: Int,
  jobs: Int,
) {
  spec size = size_at(stages, group, rank)

  require rank < group.size and is_largest_first(stages, group) and limits.size == stages.size
  require taken <= count and leads(stages, group, limits, count, rank, taken, memory)
  require jobs == min(count - taken, limits[group[rank]])

  claim leads(stages, group, limits, count, rank + 1, taken + jobs, memory + jobs * size)

  prove every batches: List<Batch> {
    every time: Int {
      if is_possible(stages, group, limits, count, batches, time) {
        stays_behind(batches, time, group[..rank + 1], taken + jobs, memory + jobs * size, size)
      }
    }
  } by {
    adds_a_stage(stages, batches, time, group[..rank], group[rank])
  }
}

proof fn leads_at_the_end(
  stages: [Stage],
  group: [Size],
  limits: [Int],
  count: Int,
  jobs: Int,
  memory: Int,
) {
  require leads(stages, group, limits, count, group.size, jobs, memory)
  claim is_enough_for_group(stages, group, limits, count, memory)
}
