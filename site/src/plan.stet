// What a person describes: the stages of a build, a machine and a deadline.
import json { Json }
import unicode
import ./ram { Ram }
import ./units { gigabyte, minute }

// These limits keep the page quick, and the stages' colors distinct.
pub const max_stages = 12
pub const max_jobs = 50_000
pub const max_cores = 256
pub const max_minutes = 100_000
pub const max_memory = 100_000 * gigabyte
pub const max_name_length = 40

pub type JobCount = Int where 1 <= it <= max_jobs
pub type CoreCount = Int where 1 <= it <= max_cores
pub type Time = Int where 1 <= it <= max_minutes * minute
pub type Minutes = Int where 1 <= it <= max_minutes
pub type Memory = Int where 0 <= it <= max_memory
pub type Name = Text where not it.is_blank() and it.char_count() <= max_name_length

// A stage keeps its id, and with it its color, when others are removed.
pub type StageId = Int where 0 <= it < max_stages

// A stage's jobs are all alike, and `time` and `memory` are for one of them. `waits_for` has the
// positions of the stages that must finish before any of them starts, and `cap` is the most of them
// that may run at once.
pub data Stage is Json {
  key id: StageId,
  name: Name,
  jobs: JobCount,
  time: Time,
  memory: Memory,
  waits_for: List<Size> = [],
  cap: JobCount? = none,
}

// How many times over a stage's jobs have to run, however many cores there are.
pub fn rounds(jobs: JobCount, cap: JobCount?) -> Int {
  claim if cap is some(most) { (result - 1) * most < jobs <= result * most } else { result == 1 }

  if cap is some(most) { jobs.ceil_div(most) } else { 1 }
}

// The waits to show and edit. A link or a save may list one twice.
pub fn Stage.distinct_waits(self) -> List<Size> {
  claim result.all_distinct(other => other)
  claim every other: Size { result.has(other) == @waits_for.has(other) }

  var kept = List<Size>()
  for other in @waits_for {
    if not kept.has(other) { kept.push(other) }
  }

  kept
}

// Every wait is for a stage that exists.
pub fn has_known_waits(stages: [Stage]) -> Bool {
  stages.all(stage => stage.waits_for.all(other => other < stages.size))
}

fn has_distinct_ids(stages: [Stage]) -> Bool {
  every later in 0..stages.size {
    every earlier in 0..later { stages[earlier].id != stages[later].id }
  }
}

// What a reader sees of a name. A page shows a run of spaces as one, some characters don't show at
// all, and an accented letter looks the same whether it's one character or two. It's never
// none, but claims can only compare text that's built like this if it's optional.
fn look_of(name: Name) -> Text? {
  var look = "", is_after_space = false
  for char in name.chars {
    if char.is_space() {
      is_after_space = true
    } else if not unicode.is_default_ignorable(char) {
      if is_after_space and not look.is_empty() { look.push(' ') }
      look.push_char(char)
      is_after_space = false
    }
  }

  unicode.nfc(look)
}

// The editor refuses a name that shows nothing, but a link or an earlier save may have one.
pub fn shows_nothing(name: Str) -> Bool {
  name.chars.all(char => {
    is_control = char is '\u{0}'..='\u{1f}' | '\u{7f}'..='\u{9f}'
    is_control or char.is_space() or unicode.is_default_ignorable(char)
  })
}

fn has_name(stages: [Stage], name: Name, except: Int? = none) -> Bool {
  claim result
    == any stage in stages { stage.id != except and look_of(stage.name) == look_of(name) }

  look = look_of(name)
  for stage in stages {
    if stage.id != except and look_of(stage.name) == look { return true }
  }

  false
}

// A message that names a stage can only mean that one.
spec fn has_distinct_names(stages: [Stage]) -> Bool {
  every later in 0..stages.size {
    every earlier in 0..later { look_of(stages[earlier].name) != look_of(stages[later].name) }
  }
}

// A plan that's read from storage or from a link keeps these claims too.
pub type Plan {
  pub readonly stages: List<Stage>,
  pub readonly cores: CoreCount,
  pub readonly memory: Memory,
  pub readonly set_aside: Memory = 0,
  pub readonly deadline_minutes: Minutes,
}
  claim has_known_waits(@stages)
  claim has_distinct_ids(@stages)
  claim has_distinct_names(@stages)

pub Plan is Json

pub fn Plan.ram(self) -> Ram { Ram { whole: @memory, set_aside: @set_aside } }

// A plan as it's written in a link or a save, before it's been checked.
data Written {
  stages: List<Stage>,
  cores: CoreCount,
  memory: Memory,
  set_aside: Memory = 0,
  deadline_minutes: Minutes,
}

pub Written is Json { omits_defaults = true }

// Damaged waits or ids are refused. A repeated name is mended, since earlier versions of the page
// could save one, and refusing it would lose that person's plan.
pub Plan is StandIn {
  fn stand_in(self) -> Written {
    Written {
      stages: @stages,
      cores: @cores,
      memory: @memory,
      set_aside: @set_aside,
      deadline_minutes: @deadline_minutes,
    }
  }

  fn from_stand_in(take written: Written) -> Plan? {
    Written { stages, cores, memory, set_aside, deadline_minutes } = take written
    if not has_known_waits(stages) or not has_distinct_ids(stages) { return none }
    Plan { stages: with_distinct_names(stages), cores, memory, set_aside, deadline_minutes }
  }
}

// The first stage of each name keeps it, and the others are numbered.
fn with_distinct_names(stages: [Stage]) -> List<Stage> {
  claim has_distinct_names(result) and result.size == stages.size
  claim every at, stage in stages { result[at] == Stage { ..stage, name: result[at].name } }
  claim if has_distinct_names(stages) { result == stages }

  var renamed = stages.list()
  for at, stage in stages {
    invariant every other in at..stages.size { renamed[other] == stages[other] }

    if has_name(renamed[..at], stage.name) {
      renamed[at].name = unused_name(renamed, stage.name, 2)
    }
  }

  renamed
}

// The stem and the lowest number, from `first` up, that makes a name which no stage has.
fn unused_name(stages: [Stage], stem: Str, first: Int) -> Name {
  claim every stage in stages { look_of(stage.name) != look_of(result) }

  var number = first
  loop {
    ending = " {number}"
    made = Name.of(stem.first_chars(max(0, max_name_length - ending.size)) + ending)
    if made is some(name) and not has_name(stages, name) { return name }
    number += 1
  }
}

pub fn Plan.new(
  stages: [Stage],
  cores: CoreCount,
  memory: Memory,
  deadline_minutes: Minutes,
) -> Plan {
  require has_known_waits(stages) and has_distinct_ids(stages)

  Plan { stages: with_distinct_names(stages), cores, memory, deadline_minutes }
}

pub type StageChange =
  | name(Name)
  | jobs(JobCount)
  | time(Time)
  | memory(Memory)
  | cap(JobCount?)
  | waits(List<Int>)

pub data NewCap { id: StageId, cap: JobCount }

// Stages are named by their ids here, even in `waits`, since positions shift.
pub type Change =
  | cores(CoreCount)
  | memory(Memory)
  | set_aside(Memory)
  | machine(CoreCount, Memory)
  | deadline(Minutes)
  | add_stage
  | remove_stage(StageId)
  | stage(StageId, StageChange)
  | lower_caps(List<NewCap>)

// A change to a stage that has gone, or to a name that's been taken, does nothing. Another tab may
// have done either.
pub fn Plan.apply(edit self, change: Change) {
  // Each change sets what it names, and nothing else.
  claim match change {
    :cores(cores) => identical(self, Plan { ..old self, cores })
    :memory(memory) => identical(self, Plan { ..old self, memory })
    :set_aside(set_aside) => identical(self, Plan { ..old self, set_aside })
    :machine(cores, memory) => identical(self, Plan { ..old self, cores, memory })
    :deadline(minutes) => identical(self, Plan { ..old self, deadline_minutes: minutes })
    else => identical(self, Plan { ..old self, stages: @stages })
  }

  claim if change is :add_stage {
    @stages.starts_with(old @stages) and @stages.size <= old @stages.size + 1
  }

  claim if change is :stage(id, part) {
    @stages.size == old @stages.size and every at, was in old @stages {
      if was.id == id {
        is_changed(old @stages, was, @stages[at], part)
      } else {
        @stages[at] == was
      }
    }
  }

  claim if change is :lower_caps(caps) {
    @stages.size == old @stages.size
      and every at, was in old @stages { is_lowered(was, @stages[at], caps) }
  }

  claim if change is :remove_stage(id) {
    (every at, was in old @stages {
      if was.id == id { is_without(old @stages, @stages, at) }
    }) and ((old @stages).any(was => was.id == id) or @stages == old @stages)
  }

  match change {
    :cores(cores) => @cores = cores
    :memory(memory) => @memory = memory
    :set_aside(set_aside) => @set_aside = set_aside
    :machine(cores, memory) => (@cores, @memory) = (cores, memory)
    :deadline(minutes) => @deadline_minutes = minutes
    :add_stage => @add_stage()
    :remove_stage(id) => if @position_of(id) is some(at) { @remove_stage(at) }
    :stage(id, part) => if @position_of(id) is some(at) { @change_stage(at, part) }
    :lower_caps(caps) => @stages = @stages.map(stage => lowered(stage, caps))
  }
}

// The stage ends up with the lowest of its own cap and those that name it.
spec fn is_lowered(was: Stage, now: Stage, caps: [NewCap]) -> Bool {
  now == Stage { ..was, cap: now.cap }
    and (now.cap == was.cap or any new in caps { new.id == was.id and now.cap == new.cap })
    and (if was.cap is some(own) { now.cap is some(cap) and cap <= own })
    and every new in caps {
      if new.id == was.id { now.cap is some(cap) and cap <= new.cap }
    }
}

fn lowered(stage: Stage, caps: [NewCap]) -> Stage {
  claim is_lowered(stage, result, caps)

  var cap = stage.cap
  for new in caps {
    if new.id == stage.id { cap = min(new.cap, cap else new.cap) }
  }

  Stage { ..stage, cap }
}

spec fn is_changed(stages: [Stage], was: Stage, now: Stage, change: StageChange) -> Bool {
  match change {
    :name(name) => {
      is_taken = any other in stages { other.id != was.id and look_of(other.name) == look_of(name) }
      now == Stage { ..was, name: if is_taken { was.name } else { name } }
    }
    :jobs(jobs) => now == Stage { ..was, jobs }
    :time(time) => now == Stage { ..was, time }
    :memory(memory) => now == Stage { ..was, memory }
    :cap(cap) => now == Stage { ..was, cap }
    :waits(ids) => now == Stage { ..was, waits_for: now.waits_for }
      and every at, other in stages { now.waits_for.has(at) == ids.has(other.id) }
  }
}

// The other stages keep their figures, and each still waits for whatever it did. It gains only what
// the removed stage waited for, and only if it waited for that stage.
spec fn is_without(before: [Stage], after: [Stage], removed: Size) -> Bool {
  removed < before.size and after.size == before.size - 1 and every at, now in after {
    was_at = if at < removed { at } else { at + 1 }
    now == Stage { ..before[was_at], waits_for: now.waits_for }
      and keeps_its_waits(before, was_at, removed, now.waits_for)
  }
}

spec fn keeps_its_waits(before: [Stage], at: Size, removed: Size, waits: [Size]) -> Bool {
  every other in 0..before.size - 1 {
    waits.has(other)
      == still_waits(before, at, removed, if other < removed { other } else { other + 1 })
  }
}

spec fn still_waits(before: [Stage], at: Size, removed: Size, other: Int) -> Bool {
  at < before.size
    and removed < before.size
    and 0 <= other < before.size
    and (before[at].waits_for.has(other)
      or (before[at].waits_for.has(removed)
        and before[removed].waits_for.has(other)
        and other != at))
}

fn Plan.position_of(self, id: Int) -> Size? { @stages.find_where(stage => stage.id == id) }

// Whether another stage has this name, which would make a message about either one unclear.
pub fn Plan.is_name_taken(self, name: Name, except: Int) -> Bool {
  has_name(@stages, name, except: except)
}

// The new stage waits for the last one, since most builds go step by step.
fn Plan.add_stage(edit self) {
  var id = 0
  while id < max_stages and @position_of(id) is not none { id += 1 }
  if id == max_stages { return }
  waits_for: List<Size> = if @stages.is_empty() { [] } else { [@stages.size - 1] }
  name = unused_name(@stages, "Stage", @stages.size + 1)
  @stages.push(Stage { id, name, jobs: 10, time: minute, memory: gigabyte, waits_for })
}

// Whatever waited for the stage goes on waiting for what that waited for, so the order holds.
fn Plan.remove_stage(edit self, removed: Size) {
  require removed < @stages.size
  claim is_without(old @stages, @stages, removed)

  var stages = @stages
  for at in 0..stages.size { stages[at].waits_for = waits_without(@stages, at, removed) }
  _ = stages.remove(removed)
  @stages = stages
}

// What the stage at `at` waits for once another is removed, in the positions that they'll then
// have.
fn waits_without(stages: [Stage], at: Size, removed: Size) -> List<Size> {
  require at < stages.size and removed < stages.size
  claim every other in result { other < stages.size - 1 }
  claim keeps_its_waits(stages, at, removed, result)

  own = stages[at].waits_for
  var kept = List<Size>()
  for other in 0..stages.size {
    invariant every moved in 0..stages.size - 1 {
      was_at = if moved < removed { moved } else { moved + 1 }
      kept.has(moved) == (was_at < other and still_waits(stages, at, removed, was_at))
    }

    is_inherited = own.has(removed) and stages[removed].waits_for.has(other) and other != at
    if other != removed and (own.has(other) or is_inherited) {
      kept.push(if other > removed { other - 1 } else { other })
    }
  }

  kept
}

fn Plan.change_stage(edit self, at: Size, change: StageChange) {
  proved require at < @stages.size
  claim @stages == (old @stages).with_item_at(at, @stages[at])
  claim is_changed(old @stages, (old @stages)[at], @stages[at], change)

  match change {
    :name(name) => if not @is_name_taken(name, except: @stages[at].id) { @stages[at].name = name }
    :jobs(jobs) => @stages[at].jobs = jobs
    :time(time) => @stages[at].time = time
    :memory(memory) => @stages[at].memory = memory
    :cap(cap) => @stages[at].cap = cap
    :waits(ids) => @stages[at].waits_for = ids.filter_map(id => @position_of(id))
  }
}
