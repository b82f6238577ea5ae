// The most memory that a build can need if its tool doesn't hold jobs back for memory. Such a tool
// starts jobs in an order of its own, so this allows for every order.
import ./build { Build }
import ./chains { runs_the_stages }
import ./plan { Stage }
import ./rules { Batch }

part proofs/demand

// No schedule that keeps the waits ever needs more than `memory` for this many jobs at once.
pub spec fn is_enough(stages: [Stage], count: Int, memory: Int) -> Bool {
  every batches: List<Batch> {
    every time: Int {
      if runs_the_stages(stages, batches) and rules.cores_in_use(batches, time) <= count {
        rules.memory_in_use(batches, time) <= memory
      }
    }
  }
}

// The same, for schedules that also run no more of each stage's jobs than its limit.
pub spec fn is_enough_within(stages: [Stage], limits: [Int], count: Int, memory: Int) -> Bool {
  every batches: List<Batch> {
    every time: Int {
      if stays_within(stages, limits, count, batches, time) {
        rules.memory_in_use(batches, time) <= memory
      }
    }
  }
}

pub spec fn stays_within(
  stages: [Stage],
  limits: [Int],
  count: Int,
  batches: [Batch],
  time: Int,
) -> Bool {
  runs_the_stages(stages, batches)
    and rules.cores_in_use(batches, time) <= count
    and every at, limit in limits { rules.jobs_running(batches, at, time) <= limit }
}

// The groups of stages that can run side by side, each with its largest jobs first. A group that's
// part of another is left out, so twelve stages give 81 at most.
pub type Demand { pub readonly stages: List<Stage>, groups: List<List<Size>> }
  claim every group in @groups { is_largest_first(@stages, group) }
  claim has_every_group(@stages, @groups)

pub fn Demand.new(build: Build) -> Demand {
  claim result.stages == build.stages

  stages = build.stages
  order = List.filled_by(stages.size, at => Size(at)).sorted_by(at => -stages[at].memory)
  sets = finished_sets(build)
  groups = widest(sets.map(finished => group_after(stages, order, finished)))
  proof covers_every_moment(build, sets, groups)
  Demand { stages, groups }
}

// The stages that can run once just these have finished.
fn group_after(stages: [Stage], order: [Size], finished: [Size]) -> List<Size> {
  proved require is_largest_first(stages, order) and every at in 0..stages.size { order.has(at) }
  claim is_largest_first(stages, result) and has_all_that_can_run(stages, finished, result)

  var group = List<Size>()
  for rank, at in order {
    invariant is_largest_first(stages, group) and every kept in group { order[..rank].has(kept) }
    invariant every seen in order[..rank] {
      if can_run(stages, finished, seen) { group.has(seen) }
    }

    if can_run(stages, finished, at) { group.push(at) }
  }

  group
}

// Every set of stages that could be the ones that have finished. Twelve stages give 4,096 at most.
fn finished_sets(build: Build) -> List<List<Size>> {
  claim has_every_moment(build.stages, build.order, result)

  var sets: List<List<Size>> = [[]]
  for rank, at in build.order {
    // At any moment of any schedule, one set has just those of the stages so far that are over.
    invariant has_every_moment(build.stages, build.order[..rank], sets)

    later = sets.filter(set => can_run(build.stages, set, at)).map(set => set + [at])
    proof adds_the_later_moments(build, rank, sets, later)
    sets += later
  }

  sets
}

fn can_run(stages: [Stage], finished: [Size], at: Size) -> Bool {
  at < stages.size
    and not finished.has(at)
    and stages[at].waits_for.all(other => finished.has(other))
}

fn widest(groups: [List<Size>]) -> List<List<Size>> {
  claim every group in result { groups.has(group) }
  claim every group in groups {
    any wider in result { is_part_of(group, wider) }
  }

  var kept = List<List<Size>>()
  for group in groups {
    if kept.any(wider => is_part_of(group, wider)) { continue }
    kept.retain(narrower => not is_part_of(narrower, group))
    kept.push(group)
  }

  kept
}

fn is_part_of(group: [Size], wider: [Size]) -> Bool { group.all(at => wider.has(at)) }

// The worst case under a plain `make -j`, which knows nothing of caps.
pub fn Demand.unchecked(self, count: Int) -> Int {
  require count >= 0
  claim is_enough(@stages, count, result)

  @within(@stages.map(stage => Int(stage.jobs)), count)
}

// The worst case if no more than `count` jobs run at once, nor more of a stage's than its limit.
pub fn Demand.within(self, limits: [Int], count: Int) -> Int {
  proved require count >= 0 and limits.size == @stages.size and every limit in limits { limit >= 0 }
  claim is_enough_within(@stages, limits, count, result)

  var most = 0
  for done, group in @groups {
    invariant every earlier in @groups[..done] {
      is_enough_for_group(@stages, earlier, limits, count, most)
    }

    most = max(most, largest_jobs(@stages, group, limits, count))
  }

  most
}

// The fewest stages that could run side by side, and don't fit in memory at one job each.
pub fn Demand.clash(self, memory: Int) -> List<Size>? {
  clashes = @groups.filter_map(group => {
    var needed = 0
    for rank, at in group {
      needed += @stages[at].memory
      if needed > memory { return some(group[..rank + 1].sorted()) }
    }

    none
  })

  clashes.min_by(clash => clash.size)
}

// The memory of the `count` largest jobs that a group's limits allow.
fn largest_jobs(stages: [Stage], group: [Size], limits: [Int], count: Int) -> Int {
  proved require is_largest_first(stages, group) and count >= 0
  proved require limits.size == stages.size and every limit in limits { limit >= 0 }
  claim is_enough_for_group(stages, group, limits, count, result)

  var memory = 0, taken = 0
  for rank, at in group {
    invariant 0 <= taken <= count and leads(stages, group, limits, count, rank, taken, memory)

    jobs = min(count - taken, limits[at])
    proof keeps_the_lead(stages, group, limits, count, rank, taken, memory, jobs)
    memory += jobs * stages[at].memory
    taken += jobs
  }

  proof leads_at_the_end(stages, group, limits, count, taken, memory)
  memory
}
