// The most memory that a build can need if nothing holds its jobs back, as under a plain `make -j`.
// Such a tool starts jobs in an order of its own, so this allows for every order.
import ./build { Build }
import ./chains { runs_the_stages }
import ./plan { Stage }
import ./rules { Batch }

part proofs/demand

// No schedule that keeps the waits ever needs more than `memory` for this many jobs at once.
pub spec fn is_enough(stages: [Stage], count: Int, memory: Int) -> Bool {
  every batches: List<Batch> {
    every time: Int {
      if runs_the_stages(stages, batches) and rules.cores_in_use(batches, time) <= count {
        rules.memory_in_use(batches, time) <= memory
      }
    }
  }
}

pub fn most_memory(build: Build, count: Int) -> Int {
  require count >= 0
  claim is_enough(build.stages, count, result)

  var most = 0
  sets = finished_sets(build)
  for finished in sets {
    most = max(most, largest_jobs(build.stages, finished, count))
  }

  proof covers_every_moment(build, sets, count, most)
  most
}

// Every set of stages that could be the ones that have finished. Twelve stages give 4,096 at most.
fn finished_sets(build: Build) -> List<List<Size>> {
  claim has_every_moment(build.stages, build.order, result)

  var sets: List<List<Size>> = [[]]
  for rank, at in build.order {
    // At any moment of any schedule, one set has just those of the stages so far that are over.
    invariant has_every_moment(build.stages, build.order[..rank], sets)

    later = sets.filter(set => can_run(build.stages, set, at)).map(set => set + [at])
    proof adds_the_later_moments(build, rank, sets, later)
    sets += later
  }

  sets
}

// The memory of the `count` largest jobs that can run once just these stages have finished.
fn largest_jobs(stages: [Stage], finished: [Size], count: Int) -> Int {
  proved require count >= 0
  claim is_enough_after(stages, finished, count, result)

  order = List.filled_by(stages.size, at => Size(at)).sorted_by(at => -stages[at].memory)
  var memory = 0, taken = 0
  for rank, at in order {
    invariant 0 <= taken <= count and leads(stages, finished, count, order, rank, taken, memory)

    jobs = if can_run(stages, finished, at) { min(count - taken, stages[at].jobs) } else { 0 }
    proof keeps_the_lead(stages, finished, count, order, rank, taken, memory, jobs)
    memory += jobs * stages[at].memory
    taken += jobs
  }

  proof leads_at_the_end(stages, finished, count, order, taken, memory)
  memory
}

fn can_run(stages: [Stage], finished: [Size], at: Size) -> Bool {
  at < stages.size
    and not finished.has(at)
    and stages[at].waits_for.all(other => finished.has(other))
}
