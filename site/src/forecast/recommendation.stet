// How many jobs to run at once, or why no count meets the deadline.
part of forecast

// The smallest count that was tried and meets the deadline.
pub fn Forecast.recommended(self) -> Trial? {
  claim if result is some(chosen) {
    @sweep.has(chosen)
      and finish_time(@sweep.build, chosen.cores) <= @deadline
      and every count in 1..chosen.cores { finish_time(@sweep.build, count) > @deadline }
  }

  claim (result is none)
    == every count in 1..=@sweep.tried() { finish_time(@sweep.build, count) > @deadline }

  @sweep.trial(try @sweep.series().fewest_within(@deadline))
}

// This machine can run the recommended count, or else it takes more cores or more caps to meet the
// deadline, or else nothing that was found meets it.
pub type Standing = met | short | missed

pub fn Forecast.standing(self) -> Standing {
  match @recommended() {
    some(chosen) if chosen.cores <= @cores => :met
    some(_) => :short
    none if @is_safely_in_time() => :short
    none => :missed
  }
}

// The quickest way to use this many cores, which may leave some of them out.
pub fn Forecast.fastest_within(self, cores: Int) -> Trial {
  require 1 <= cores <= @sweep.tried()
  claim result.cores <= cores and @sweep.has(result)
  claim every count in 1..=cores { result.finish <= finish_time(@sweep.build, count) }

  series = @sweep.series()
  @sweep.trial(series.fewest_within(series.best_within(cores)) else never)
}

// The most memory that this many jobs at once could take if nothing held them back, as under a
// plain `make -j`.
pub fn Forecast.unchecked_memory(self, cores: Int) -> Int {
  claim demand.is_enough(@sweep.build.stages, cores, result)

  @sweep.survey().demand.unchecked(cores)
}

pub fn Forecast.fits_unchecked(self, cores: Int) -> Bool {
  @unchecked_memory(cores) <= @sweep.build.memory
}

// What stands in the way if no count that was tried meets the deadline. It's `likely_memory` if a
// core for every job is too slow, but a count that wasn't tried could be quicker.
pub type Lateness = chain | caps | memory | likely_memory | too_few_cores

pub fn Forecast.why_late(self) -> Lateness {
  claim (result == :chain) == (@chain.time > @deadline)
  claim (result == :caps) == (@chain.time <= @deadline < @capped_chain.time)

  // Nobody is told to give up on a deadline that some machine could meet, or to buy cores in vain.
  claim if result == :chain {
    chains.is_unbeatable(@sweep.build.stages, :uncapped, @deadline + 1)
  }

  claim if result == :caps {
    chains.is_unbeatable(@sweep.build.stages, :capped, @deadline + 1)
  }

  claim if result is :memory | :likely_memory {
    @capped_chain.time <= @deadline < unlimited_time(@sweep.build)
  }

  claim if result == :too_few_cores and @recommended() is none {
    unlimited_time(@sweep.build) <= @deadline
  }

  if @chain.time > @deadline { return :chain }
  if @capped_chain.time > @deadline { return :caps }
  if @floor <= @deadline { return :too_few_cores }
  if @has_tried_enough() { :memory } else { :likely_memory }
}

// If the build has no use for more cores than were tried, every higher count goes as the last did.
fn Forecast.has_tried_enough(self) -> Bool {
  unlimited = Schedule(@sweep.build, unlimited_cores(@sweep.build))
  idle.periods(unlimited).all(period => period.busy <= @sweep.tried())
}
