// The changes that can be made to a plan.
part of plan

pub type StageChange =
  | name(Name)
  | jobs(JobCount)
  | time(Time)
  | memory(Memory)
  | cap(JobCount?)
  | waits(List<Int>)

pub data NewCap { id: StageId, cap: JobCount }

// Stages are named by their ids here, even in `waits`, since positions shift.
pub type Change =
  | cores(CoreCount)
  | memory(Memory)
  | set_aside(Memory)
  | machine(CoreCount, Memory)
  | deadline(Minutes)
  | add_stage
  | remove_stage(StageId)
  | stage(StageId, StageChange)
  | lower_caps(List<NewCap>)

// A change to a stage that has gone, or to a name that's been taken, does nothing. Another tab may
// have done either.
pub fn Plan.apply(edit self, change: Change) {
  // Each change sets what it names, and nothing else.
  claim match change {
    :cores(cores) => identical(self, Plan { ..old self, cores })
    :memory(memory) => identical(self, Plan { ..old self, memory })
    :set_aside(set_aside) => identical(self, Plan { ..old self, set_aside })
    :machine(cores, memory) => identical(self, Plan { ..old self, cores, memory })
    :deadline(minutes) => identical(self, Plan { ..old self, deadline_minutes: minutes })
    else => identical(self, Plan { ..old self, stages: @stages })
  }

  claim if change is :add_stage {
    @stages.starts_with(old @stages) and @stages.size <= old @stages.size + 1
  }

  claim if change is :stage(id, part) {
    @stages.size == old @stages.size and every at, was in old @stages {
      if was.id == id {
        is_changed(old @stages, was, @stages[at], part)
      } else {
        @stages[at] == was
      }
    }
  }

  claim if change is :lower_caps(caps) {
    @stages.size == old @stages.size
      and every at, was in old @stages { is_lowered(was, @stages[at], caps) }
  }

  claim if change is :remove_stage(id) {
    (every at, was in old @stages {
      if was.id == id { is_without(old @stages, @stages, at) }
    }) and ((old @stages).any(was => was.id == id) or @stages == old @stages)
  }

  match change {
    :cores(cores) => @cores = cores
    :memory(memory) => @memory = memory
    :set_aside(set_aside) => @set_aside = set_aside
    :machine(cores, memory) => (@cores, @memory) = (cores, memory)
    :deadline(minutes) => @deadline_minutes = minutes
    :add_stage => @add_stage()
    :remove_stage(id) => if @position_of(id) is some(at) { @remove_stage(at) }
    :stage(id, part) => if @position_of(id) is some(at) { @change_stage(at, part) }
    :lower_caps(caps) => @stages = @stages.map(stage => lowered(stage, caps))
  }
}

fn lowered(stage: Stage, caps: [NewCap]) -> Stage {
  claim is_lowered(stage, result, caps)

  var cap = stage.cap
  for new in caps {
    if new.id == stage.id { cap = min(new.cap, cap else new.cap) }
  }

  Stage { ..stage, cap }
}

fn Plan.position_of(self, id: Int) -> Size? { @stages.find_where(stage => stage.id == id) }

// The new stage waits for the last one, since most builds go step by step.
fn Plan.add_stage(edit self) {
  var id = 0
  while id < max_stages and @position_of(id) is not none { id += 1 }
  if id == max_stages { return }
  waits_for: List<Size> = if @stages.is_empty() { [] } else { [@stages.size - 1] }
  name = unused_name(@stages, "Stage", @stages.size + 1)
  @stages.push(Stage { id, name, jobs: 10, time: minute, memory: gigabyte, waits_for })
}

// Whatever waited for the stage goes on waiting for what that waited for, so the order holds.
fn Plan.remove_stage(edit self, removed: Size) {
  require removed < @stages.size
  claim is_without(old @stages, @stages, removed)

  var stages = @stages
  for at in 0..stages.size { stages[at].waits_for = waits_without(@stages, at, removed) }
  _ = stages.remove(removed)
  @stages = stages
}

// What the stage at `at` waits for once another is removed, in the positions that they'll then
// have.
fn waits_without(stages: [Stage], at: Size, removed: Size) -> List<Size> {
  require at < stages.size and removed < stages.size
  claim every other in result { other < stages.size - 1 }
  claim keeps_its_waits(stages, at, removed, result)

  own = stages[at].waits_for
  var kept = List<Size>()
  for other in 0..stages.size {
    invariant every moved in 0..stages.size - 1 {
      was_at = if moved < removed { moved } else { moved + 1 }
      kept.has(moved) == (was_at < other and still_waits(stages, at, removed, was_at))
    }

    is_inherited = own.has(removed) and stages[removed].waits_for.has(other) and other != at
    if other != removed and (own.has(other) or is_inherited) {
      kept.push(if other > removed { other - 1 } else { other })
    }
  }

  kept
}

fn Plan.change_stage(edit self, at: Size, change: StageChange) {
  proved require at < @stages.size
  claim @stages == (old @stages).with_item_at(at, @stages[at])
  claim is_changed(old @stages, (old @stages)[at], @stages[at], change)

  match change {
    :name(name) => if not has_name(@stages, name, except: @stages[at].id) {
      @stages[at].name = name
    }
    :jobs(jobs) => @stages[at].jobs = jobs
    :time(time) => @stages[at].time = time
    :memory(memory) => @stages[at].memory = memory
    :cap(cap) => @stages[at].cap = cap
    :waits(ids) => @stages[at].waits_for = ids.filter_map(id => @position_of(id))
  }
}
