// Finds safe settings for one job at once, then two, and so on.
import ./build { Build }
import ./caps { Caps, are_enough, are_no_higher }
import ./demand { Demand }
import ./schedule { Schedule }
import ./series { finish_time }

// What to tell a build tool that doesn't hold jobs back for memory, and how long it then takes.
pub data Settings { count: Int, caps: Caps, finish: Int }

// No order of jobs can exceed the machine's memory, and no cap of the build's own is raised.
pub spec fn are_safe(build: Build, settings: Settings) -> Bool {
  are_enough(build.stages, settings.caps, settings.count)
    and settings.caps.memory <= build.memory
    and are_no_higher(build.stages, settings.caps)
}

pub spec fn are_timed_truly(build: Build, settings: Settings) -> Bool {
  settings.count >= 1
    and settings.caps.of_stages.size == build.stages.size
    and settings.finish == finish_time(build.with_caps(settings.caps.of_stages), settings.count)
}

// The counts that have been tried so far. One has none if no caps make it safe.
pub type Survey {
  pub readonly build: Build,
  pub readonly demand: Demand,
  pub readonly found: List<Settings?>,
}
  claim @demand.stages == @build.stages
  claim every at, entry in @found {
    if entry is some(settings) {
      settings.count == at + 1 and are_safe(@build, settings) and are_timed_truly(@build, settings)
    }
  }

pub fn Survey.new(build: Build, demand: Demand) -> Survey {
  proved require demand.stages == build.stages
  claim result.build == build and result.found.is_empty()

  Survey { build, demand, found: [] }
}

// Tries one more count, given the time that it takes with the build's own caps. It returns the
// effort. A batch that's laid out or a cap that's tried here takes about a quarter as long as a
// trial's batch, which is laid out twice and has its idle time explained.
pub fn Survey.try_next(edit self, own_finish: Int) -> Int {
  proved require own_finish == finish_time(@build, @found.size + 1)
  claim @build == old @build and @found.size == old @found.size + 1

  count = @found.size + 1
  chosen = caps.choose(@demand, count, @build.memory) else {
    @found.push(none)
    return 1
  }

  capped = @build.with_caps(chosen.of_stages)
  if capped == @build {
    @found.push(Settings { count, caps: chosen, finish: own_finish })
    return 1
  }

  schedule = Schedule(capped, count)
  @found.push(Settings { count, caps: chosen, finish: schedule.finish })
  (schedule.batches.size + capped.stages.sum(stage => min(count, Int(stage.jobs)))) / 4
}

pub fn Survey.up_to(self, cores: Int) -> Survey {
  require 0 <= cores <= @found.size
  claim result.build == @build and result.found == @found[..cores]

  Survey { ..self, found: @found[..cores] }
}

// No count up to `cores` has quicker settings, and no smaller one has settings that are as quick.
pub spec fn Survey.has_none_quicker(self, cores: Int, settings: Settings) -> Bool {
  0 <= cores <= @found.size and @found[..cores].has(settings) and every entry in @found[..cores] {
    if entry is some(other) {
      (settings.finish, settings.count) <= (other.finish, other.count)
    }
  }
}

// They're the smallest count that meets the deadline, or if none does, the quickest.
pub spec fn Survey.has_none_better(self, cores: Int, deadline: Int, settings: Settings) -> Bool {
  if settings.finish > deadline { return @has_none_quicker(cores, settings) }
  0 <= cores <= @found.size and @found[..cores].has(settings) and every entry in @found[..cores] {
    if entry is some(other) and other.finish <= deadline { settings.count <= other.count }
  }
}

pub fn Survey.quickest(self, cores: Int) -> Settings {
  require 1 <= cores <= @found.size
  claim @has_none_quicker(cores, result)

  @found[..cores].filter_map(entry => entry).min_by(it => (it.finish, it.count))
    else panic("one job at a time is always safe")
}

pub fn Survey.best_for(self, cores: Int, deadline: Int) -> Settings {
  require 1 <= cores <= @found.size
  claim @has_none_better(cores, deadline, result)

  for entry in @found[..cores] {
    if entry is some(settings) and settings.finish <= deadline { return settings }
  }

  @quickest(cores)
}
