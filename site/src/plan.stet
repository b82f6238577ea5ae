// What a person describes: the stages of a build, a machine and a deadline.
import json { Json }
import unicode
import ./ram { Ram }
import ./units { gigabyte, minute }

part plan/names, plan/written, plan/edits, plan/edit_rules

// These limits keep the page quick, and the stages' colors distinct.
pub const max_stages = 12
pub const max_jobs = 50_000
pub const max_cores = 256
pub const max_minutes = 100_000
pub const max_memory = 100_000 * gigabyte

pub type JobCount = Int where 1 <= it <= max_jobs
pub type CoreCount = Int where 1 <= it <= max_cores
pub type Time = Int where 1 <= it <= max_minutes * minute
pub type Minutes = Int where 1 <= it <= max_minutes
pub type Memory = Int where 0 <= it <= max_memory

// A stage keeps its id, and with it its color, when others are removed.
pub type StageId = Int where 0 <= it < max_stages

// A stage's jobs are all alike, and `time` and `memory` are for one of them. `waits_for` has the
// positions of the stages that must finish before any of them starts, and `cap` is the most of them
// that may run at once.
pub data Stage is Json {
  key id: StageId,
  name: Name,
  jobs: JobCount,
  time: Time,
  memory: Memory,
  waits_for: List<Size> = [],
  cap: JobCount? = none,
}

// How many times over a stage's jobs have to run, however many cores there are.
pub fn rounds(jobs: JobCount, cap: JobCount?) -> Int {
  claim if cap is some(most) { (result - 1) * most < jobs <= result * most } else { result == 1 }

  if cap is some(most) { jobs.ceil_div(most) } else { 1 }
}

// The waits to show and edit. A link or a save may list one twice.
pub fn Stage.distinct_waits(self) -> List<Size> {
  claim result.all_distinct(other => other)
  claim every other: Size { result.has(other) == @waits_for.has(other) }

  var kept = List<Size>()
  for other in @waits_for {
    if not kept.has(other) { kept.push(other) }
  }

  kept
}

// Every wait is for a stage that exists.
pub fn has_known_waits(stages: [Stage]) -> Bool {
  stages.all(stage => stage.waits_for.all(other => other < stages.size))
}

fn has_distinct_ids(stages: [Stage]) -> Bool {
  every later in 0..stages.size {
    every earlier in 0..later { stages[earlier].id != stages[later].id }
  }
}

// A plan that's read from storage or from a link keeps these claims too.
pub type Plan {
  pub readonly stages: List<Stage>,
  pub readonly cores: CoreCount,
  pub readonly memory: Memory,
  pub readonly set_aside: Memory = 0,
  pub readonly deadline_minutes: Minutes,
}
  claim has_known_waits(@stages)
  claim has_distinct_ids(@stages)
  claim has_distinct_names(@stages)

pub fn Plan.ram(self) -> Ram { Ram { whole: @memory, set_aside: @set_aside } }

pub fn Plan.new(
  stages: [Stage],
  cores: CoreCount,
  memory: Memory,
  deadline_minutes: Minutes,
) -> Plan {
  require has_known_waits(stages) and has_distinct_ids(stages)

  Plan { stages: with_distinct_names(stages), cores, memory, deadline_minutes }
}
