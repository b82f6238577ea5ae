// What a person describes: the stages of a build, a machine and a deadline.
import json { Json }
import ./units { gigabyte, minute }

// These limits keep the page quick, and the stages' colors distinct.
pub const max_stages = 12
pub const max_jobs = 50_000
pub const max_cores = 256
pub const max_time = 100_000 * minute
pub const max_memory = 100_000 * gigabyte
pub const max_name_length = 40

pub type JobCount = Int where 1 <= it <= max_jobs
pub type CoreCount = Int where 1 <= it <= max_cores
pub type Time = Int where 1 <= it <= max_time
pub type Memory = Int where 0 <= it <= max_memory
pub type Name = Text where not it.is_blank() and it.char_count() <= max_name_length

// A stage keeps its id, and with it its color, when others are removed.
pub type StageId = Int where 0 <= it < max_stages

// A stage's jobs are all alike, and `time` and `memory` are for one of them. `waits_for` has the
// positions of the stages that must finish before any of them starts.
pub data Stage is Json {
  key id: StageId,
  name: Name,
  jobs: JobCount,
  time: Time,
  memory: Memory,
  waits_for: List<Size> = [],
}

pub data Plan is Json { stages: List<Stage>, cores: CoreCount, memory: Memory, deadline: Time }

// Every wait is for a stage that exists.
pub fn has_known_waits(stages: [Stage]) -> Bool {
  stages.all(stage => stage.waits_for.all(other => other < stages.size))
}
