// The count and the caps for a build tool that doesn't hold jobs back for memory.
part of forecast

// What to tell a build tool that doesn't hold jobs back for memory.
pub fn Forecast.safe_settings(self) -> Settings {
  claim are_safe(@sweep.build, result)
    and are_timed_truly(@sweep.build, result)
    and result.count <= @cores
  claim @sweep.survey().has_none_better(@cores, @deadline, result)

  @sweep.survey().best_for(@cores, @deadline)
}

pub fn Forecast.is_safely_in_time(self) -> Bool { @safe_settings().finish <= @deadline }

// The quickest safe settings on the upgraded machine.
pub fn Forecast.quickest_safe(self, upgrade: Upgrade) -> Settings {
  spec upgraded = @sweep.build.with_memory(@machine(upgrade).ram.for_jobs())
  claim are_safe(upgraded, result) and are_timed_truly(upgraded, result)
  claim result.count <= @machine(upgrade).cores
  claim @sweep.survey(memory: upgrade.memory_scale)
    .has_none_quicker(@machine(upgrade).cores, result)

  @sweep.survey(memory: upgrade.memory_scale).quickest(@machine(upgrade).cores)
}

// The stages whose caps the safe settings add or lower, each with its new cap.
pub fn Forecast.suggestions(self) -> List<(Stage, JobCount)> {
  caps = @safe_settings().caps.of_stages
  var found = List<(Stage, JobCount)>()
  for at, stage in @sweep.build.stages {
    if caps[at] is some(cap) and cap != stage.cap { found.push((stage, cap)) }
  }

  found
}

// If the safe settings are late, the stages that keep them from using all of the machine's cores.
pub fn Forecast.clash(self) -> List<Stage> {
  if @is_safely_in_time() { return [] }
  positions = @sweep.survey().demand.clash(@sweep.build.memory) else return []
  if positions.size > @cores { [] } else { positions.map(at => @sweep.build.stages[at]) }
}

// The things that the page says about the person's own caps, and that more caps could make untrue,
// since caps can make a build quicker.
pub type Statement =
  | no_fewer_jobs_are_in_time
  | best_with_this_memory(time: Int)
  | best_on_this_machine(time: Int)
  | misses_the_deadline(Upgrade)

// Whether some safe settings that were found go against it. A statement that isn't about one
// machine's cores is held against those for twice the cores, which are all that were found.
pub fn Forecast.is_outdone_by_caps(self, statement: Statement) -> Bool {
  match statement {
    :no_fewer_jobs_are_in_time => {
      safe = @sweep.survey().best_for(2 * @cores, @deadline)
      safe.finish <= @deadline
        and not (@recommended() is some(chosen) and chosen.cores <= safe.count)
    }
    :best_with_this_memory(time) => @quickest_safe(:cores).finish < time
    :best_on_this_machine(time) => @quickest_safe(:as_it_is).finish < time
    :misses_the_deadline(upgrade) => @quickest_safe(upgrade).finish <= @deadline
  }
}
