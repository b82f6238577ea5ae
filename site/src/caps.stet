// Chooses caps that make a count of jobs safe, whatever order they start in.
import ./demand { Demand, stays_within }
import ./plan { JobCount, Stage, rounds }
import ./rules { Batch }
import ./chains

// A cap or none for each stage, and the most memory that the build can then need.
pub data Caps { of_stages: List<JobCount?>, memory: Int }

// No order of jobs that keeps the waits, the count and the caps needs more memory than they say.
pub spec fn are_enough(stages: [Stage], caps: Caps, count: Int) -> Bool {
  every batches: List<Batch> {
    every time: Int {
      if keeps_to(stages, caps, count, batches, time) {
        rules.memory_in_use(batches, time) <= caps.memory
      }
    }
  }
}

pub spec fn keeps_to(stages: [Stage], caps: Caps, count: Int, batches: [Batch], time: Int) -> Bool {
  chains.runs_the_stages(stages, batches)
    and rules.cores_in_use(batches, time) <= count
    and every at, cap in caps.of_stages {
      if cap is some(most) { rules.jobs_running(batches, at, time) <= most }
    }
}

// A cap that a person set is never raised or removed.
pub spec fn are_no_higher(stages: [Stage], caps: Caps) -> Bool {
  caps.of_stages.size == stages.size and every at, stage in stages {
    if stage.cap is some(own) { caps.of_stages[at] is some(cap) and cap <= own }
  }
}

// It's none if even one job of each stage would be too many.
pub fn choose(demand: Demand, count: Int, memory: Int) -> Caps? {
  require count >= 1
  claim if result is some(caps) {
    caps.memory <= memory
      and are_enough(demand.stages, caps, count)
      and are_no_higher(demand.stages, caps)
  }

  stages = demand.stages
  highest = stages.map(stage => min(count, Int(min(stage.jobs, stage.cap else stage.jobs))))
  limits = try share_out(demand, highest, count, memory)
  Caps {
    of_stages: List.filled_by(stages.size, at => {
      if limits[at] < highest[at] { some(JobCount(limits[at])) } else { stages[at].cap }
    }),
    memory: demand.within(limits, count),
  }
}

// Every stage starts at one job, and the one that would take longest gets another, until none can.
// Limits only rise, so a stage that can't have another now never can.
fn share_out(demand: Demand, highest: [Int], count: Int, memory: Int) -> List<Int>? {
  proved require count >= 1 and highest.size == demand.stages.size
  proved require every most in highest { most >= 1 }
  claim if result is some(limits) {
    limits.size == highest.size
      and (every at, limit in limits { 1 <= limit <= highest[at] })
      and demand.within(limits, count) <= memory
  }

  if demand.within(highest, count) <= memory { return highest.list() }
  var limits = List.filled(highest.size, 1)
  if demand.within(limits, count) > memory { return none }
  var growing = List.filled_by(highest.size, at => Size(at)).filter(at => highest[at] > 1)
  while growing.min_by(at => -time_at(demand.stages[at], limits[at])) is some(slowest) {
    limits[slowest] += 1
    is_safe = demand.within(limits, count) <= memory
    if not is_safe { limits[slowest] -= 1 }
    if not is_safe or limits[slowest] == highest[slowest] { growing.retain(at => at != slowest) }
  }

  limits
}

fn time_at(stage: Stage, cap: JobCount) -> Int { rounds(stage.jobs, cap) * stage.time }
