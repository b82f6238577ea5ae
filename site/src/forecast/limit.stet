// Where more cores stop helping, and what the limit is from there on.
part of forecast

// The count at which more cores stop helping, or none if they still help at the last one tried.
pub fn Forecast.knee(self) -> Trial? {
  claim if result is some(found) { @sweep.has(found) and found.finish * 100 <= @floor * 105 }
  claim every count in 1..=@sweep.tried() {
    finish_time(@sweep.build, count) * 100 > @floor * 105
      or (result is some(found) and found.cores <= count)
  }

  @sweep.trial(try @sweep.series().fewest_within(slowest_near(@floor)))
}

// What keeps a build from going faster, however many cores it gets.
pub type Limit = memory | chain | both

// With a core for every job, only memory can keep a build from the time of its longest chain,
// rounds included. It gets all the blame if it more than doubles that time.
pub fn Forecast.limit(self) -> Limit {
  if is_near(@floor, @capped_chain.time) { return :chain }
  if @floor > 2 * @capped_chain.time { :memory } else { :both }
}

// The stages whose caps make the longest chain longer than it would be without any.
pub fn Forecast.lengthened_by(self) -> List<Stage> {
  if @capped_chain.time == @chain.time { return [] }
  @capped_chain.positions
    .map(at => @sweep.build.stages[at])
    .filter(stage => rounds(stage.jobs, stage.cap) > 1)
}

// Whether caps add enough to the longest chain to be called the limit in its place.
pub fn Forecast.is_held_by_caps(self) -> Bool { not is_near(@capped_chain.time, @chain.time) }
