// The count and the caps for a build tool that doesn't hold jobs back for memory.
part of forecast

// What to tell a build tool that doesn't hold jobs back for memory.
pub fn Forecast.safe_settings(self) -> Settings {
  claim are_safe(@sweep.build, result)
    and are_timed_truly(@sweep.build, result)
    and result.count <= @cores
  claim @sweep.survey().has_none_better(@cores, @deadline, result)

  @sweep.survey().best_for(@cores, @deadline)
}

pub fn Forecast.is_safely_in_time(self) -> Bool { @safe_settings().finish <= @deadline }

// The quickest safe settings on the upgraded machine.
pub fn Forecast.quickest_safe(self, upgrade: Upgrade) -> Settings {
  spec upgraded = @sweep.build.with_memory(@machine(upgrade).ram.for_jobs())
  claim are_safe(upgraded, result) and are_timed_truly(upgraded, result)
  claim result.count <= @machine(upgrade).cores
  claim @sweep.survey(memory: upgrade.memory_scale)
    .has_none_quicker(@machine(upgrade).cores, result)

  @sweep.survey(memory: upgrade.memory_scale).quickest(@machine(upgrade).cores)
}

// The stages whose caps the safe settings add or lower, each with its new cap.
pub fn Forecast.suggestions(self) -> List<(Stage, JobCount)> {
  caps = @safe_settings().caps.of_stages
  var found = List<(Stage, JobCount)>()
  for at, stage in @sweep.build.stages {
    if caps[at] is some(cap) and cap != stage.cap { found.push((stage, cap)) }
  }

  found
}

// If the safe settings are late, the stages that keep them from using all of the machine's cores.
pub fn Forecast.clash(self) -> List<Stage> {
  if @is_safely_in_time() { return [] }
  positions = @sweep.survey().demand.clash(@sweep.build.memory) else return []
  if positions.size > @cores { [] } else { positions.map(at => @sweep.build.stages[at]) }
}

// Caps can make a build quicker, so safe settings on this machine or one with twice the cores can
// meet the deadline with a count that's smaller than the recommended one, or where there's none.
pub fn Forecast.is_outdone_by_caps(self) -> Bool {
  safe = @sweep.survey().best_for(2 * @cores, @deadline)
  safe.finish <= @deadline and not (@recommended() is some(chosen) and chosen.cores <= safe.count)
}
