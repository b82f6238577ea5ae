// How many jobs to run at once, or why no count meets the deadline.
part of forecast

// The smallest count that was tried and meets the deadline.
pub fn Forecast.recommended(self) -> Trial? {
  claim if result is some(chosen) {
    @trials.has(chosen)
      and finish_time(@build, chosen.cores) <= @deadline
      and every trial in @trials { trial.cores >= chosen.cores or trial.finish > @deadline }
  }

  claim (result is none) == every trial in @trials { trial.finish > @deadline }

  @trials.first_where(trial => trial.finish <= @deadline)
}

// The quickest way to use this many cores, which may leave some of them out.
pub fn Forecast.fastest_within(self, cores: Int) -> Trial {
  require 1 <= cores <= @trials.size
  claim result.cores <= cores and @trials.has(result)
  claim every trial in @trials { trial.cores > cores or result.finish <= trial.finish }

  @trials[..cores].min_by(trial => trial.finish) else never
}

// The most memory that this many jobs at once could take if nothing held them back, as under a
// plain `make -j`.
pub fn Forecast.unchecked_memory(self, cores: Int) -> Int {
  claim demand.is_enough(@build.stages, cores, result)

  @survey.demand.unchecked(cores)
}

// What stands in the way if no count that was tried meets the deadline. It's `likely_memory` if a
// core for every job is too slow, but a count that wasn't tried could be quicker.
pub type Lateness = chain | caps | memory | likely_memory | too_few_cores

pub fn Forecast.why_late(self) -> Lateness {
  claim (result == :chain) == (@chain.time > @deadline)
  claim (result == :caps) == (@chain.time <= @deadline < @capped_chain.time)

  // Nobody is told to give up on a deadline that some machine could meet, or to buy cores in vain.
  claim if result == :chain {
    chains.is_unbeatable(@build.stages, :uncapped, @deadline + 1)
  }

  claim if result == :caps { chains.is_unbeatable(@build.stages, :capped, @deadline + 1) }
  claim if result is :memory | :likely_memory {
    @capped_chain.time <= @deadline < unlimited_time(@build)
  }

  claim if result == :too_few_cores and @recommended() is none {
    unlimited_time(@build) <= @deadline
  }

  if @chain.time > @deadline { return :chain }
  if @capped_chain.time > @deadline { return :caps }
  if @floor <= @deadline { return :too_few_cores }
  if @has_tried_enough() { :memory } else { :likely_memory }
}

// If the build has no use for more cores than were tried, every higher count goes as the last did.
fn Forecast.has_tried_enough(self) -> Bool {
  unlimited = Schedule(@build, unlimited_cores(@build))
  idle.periods(unlimited).all(period => period.busy <= @trials.size)
}
