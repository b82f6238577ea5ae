// What a person describes: the stages of a build, a machine and a deadline.
import json { Json }
import ./units { gigabyte, minute }

// These limits keep the page quick, and the stages' colors distinct.
pub const max_stages = 12
pub const max_jobs = 50_000
pub const max_cores = 256
pub const max_minutes = 100_000
pub const max_memory = 100_000 * gigabyte
pub const max_name_length = 40

pub type JobCount = Int where 1 <= it <= max_jobs
pub type CoreCount = Int where 1 <= it <= max_cores
pub type Time = Int where 1 <= it <= max_minutes * minute
pub type Minutes = Int where 1 <= it <= max_minutes
pub type Memory = Int where 0 <= it <= max_memory
pub type Name = Text where not it.is_blank() and it.char_count() <= max_name_length

// A stage keeps its id, and with it its color, when others are removed.
pub type StageId = Int where 0 <= it < max_stages

// A stage's jobs are all alike, and `time` and `memory` are for one of them. `waits_for` has the
// positions of the stages that must finish before any of them starts.
pub data Stage is Json {
  key id: StageId,
  name: Name,
  jobs: JobCount,
  time: Time,
  memory: Memory,
  waits_for: List<Size> = [],
}

// Every wait is for a stage that exists.
pub fn has_known_waits(stages: [Stage]) -> Bool {
  stages.all(stage => stage.waits_for.all(other => other < stages.size))
}

fn has_distinct_ids(stages: [Stage]) -> Bool {
  every later in 0..stages.size {
    every earlier in 0..later { stages[earlier].id != stages[later].id }
  }
}

// A plan that's read from storage or from a link is refused unless it keeps these claims too.
pub type Plan {
  pub readonly stages: List<Stage>,
  pub readonly cores: CoreCount,
  pub readonly memory: Memory,
  pub readonly deadline_minutes: Minutes,
}
  claim has_known_waits(@stages)
  claim has_distinct_ids(@stages)

pub Plan is Json

pub fn Plan.new(
  stages: [Stage],
  cores: CoreCount,
  memory: Memory,
  deadline_minutes: Minutes,
) -> Plan {
  require has_known_waits(stages) and has_distinct_ids(stages)

  Plan { stages, cores, memory, deadline_minutes }
}

pub type StageChange = name(Name) | jobs(JobCount) | time(Time) | memory(Memory) | waits(List<Int>)

// Stages are named by their ids here, even in `waits`, since positions shift.
pub type Change =
  | cores(CoreCount)
  | memory(Memory)
  | machine(CoreCount, Memory)
  | deadline(Minutes)
  | add_stage
  | remove_stage(StageId)
  | stage(StageId, StageChange)

// A change to a stage that has gone, as it may have in another tab, does nothing.
pub fn Plan.apply(edit self, change: Change) {
  match change {
    :cores(cores) => @cores = cores
    :memory(memory) => @memory = memory
    :machine(cores, memory) => (@cores, @memory) = (cores, memory)
    :deadline(minutes) => @deadline_minutes = minutes
    :add_stage => @add_stage()
    :remove_stage(id) => if @position_of(id) is some(at) { @remove_stage(at) }
    :stage(id, part) => if @position_of(id) is some(at) { @change_stage(at, part) }
  }
}

fn Plan.position_of(self, id: Int) -> Size? { @stages.find_where(stage => stage.id == id) }

// Whether another stage has this name, which would make a message about either one unclear.
pub fn Plan.is_name_taken(self, name: Str, except: Int? = none) -> Bool {
  @stages.any(stage => stage.id != except and stage.name == name)
}

// The new stage waits for the last one, since most builds go step by step.
fn Plan.add_stage(edit self) {
  var id = 0, number = @stages.size + 1
  while id < max_stages and @position_of(id) is not none { id += 1 }
  if id == max_stages { return }
  while @is_name_taken("Stage {number}") { number += 1 }
  waits_for: List<Size> = if @stages.is_empty() { [] } else { [@stages.size - 1] }
  name = "Stage {number}"
  @stages.push(Stage { id, name, jobs: 10, time: minute, memory: gigabyte, waits_for })
}

// Whatever waited for the stage goes on waiting for what that waited for, so the order holds.
fn Plan.remove_stage(edit self, removed: Size) {
  require removed < @stages.size

  var stages = @stages
  for at in 0..stages.size { stages[at].waits_for = waits_without(@stages, at, removed) }
  _ = stages.remove(removed)
  @stages = stages
}

// What the stage at `at` waits for once another is removed, in the positions that they'll then
// have.
fn waits_without(stages: [Stage], at: Size, removed: Size) -> List<Size> {
  require at < stages.size and removed < stages.size
  claim every other in result { other < stages.size - 1 }

  own = stages[at].waits_for
  var kept = List<Size>()
  for other in 0..stages.size {
    is_inherited = own.has(removed) and stages[removed].waits_for.has(other) and other != at
    if other != removed and (own.has(other) or is_inherited) {
      kept.push(if other > removed { other - 1 } else { other })
    }
  }

  kept
}

fn Plan.change_stage(edit self, at: Size, change: StageChange) {
  match change {
    :name(name) => @stages[at].name = name
    :jobs(jobs) => @stages[at].jobs = jobs
    :time(time) => @stages[at].time = time
    :memory(memory) => @stages[at].memory = memory
    :waits(ids) => @stages[at].waits_for = ids.filter_map(id => @position_of(id))
  }
}
