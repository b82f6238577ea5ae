// Where more cores stop helping, and what the limit is from there on.
part of forecast

// The count at which more cores stop helping, or none if they still help at the last one tried.
pub fn Forecast.knee(self) -> Trial? {
  claim if result is some(found) { @sweep.has(found) and found.finish * 100 <= @floor * 105 }
  claim every count in 1..=@sweep.tried() {
    finish_time(@sweep.build, count) * 100 > @floor * 105
      or (result is some(found) and found.cores <= count)
  }

  @sweep.trial(try @sweep.series().fewest_within(slowest_near(@floor)))
}

// What keeps a build from going faster, however many cores it gets.
pub type Limit = memory | memory_and_caps | memory_and_chain | caps | one_job | chain

// How much of the blame goes to memory.
type Blame = whole | shared | nothing

table limit_for(on_memory: Blame, is_held_by_caps: Bool, is_one_job: Bool) -> Limit {
  :whole   | _     | _     => :memory
  :shared  | true  | _     => :memory_and_caps
  :shared  | false | _     => :memory_and_chain
  :nothing | true  | _     => :caps
  :nothing | false | true  => :one_job
  :nothing | false | false => :chain
}

pub fn Forecast.limit(self) -> Limit {
  is_held_by_caps = not is_near(@capped_chain.time, @chain.time)
  is_one_job = @chain.positions.size == 1 and @lengthened_by().is_empty()
  limit_for(@blame_on_memory(), is_held_by_caps, is_one_job)
}

// With a core for every job, only memory can keep a build from the time of its longest chain,
// rounds included. It gets all the blame if it more than doubles that time.
fn Forecast.blame_on_memory(self) -> Blame {
  if is_near(@floor, @capped_chain.time) { return :nothing }
  if @floor > 2 * @capped_chain.time { :whole } else { :shared }
}

// The longest chain with its rounds counted. On a tie it's the one that owes nothing to caps.
pub fn Forecast.limiting_chain(self) -> read Chain {
  if @lengthened_by().is_empty() { @chain } else { @capped_chain }
}

// The stages whose caps make the longest chain longer than it would be without any.
pub fn Forecast.lengthened_by(self) -> List<Stage> {
  if @capped_chain.time == @chain.time { return [] }
  @capped_chain.positions
    .map(at => @sweep.build.stages[at])
    .filter(stage => rounds(stage.jobs, stage.cap) > 1)
}
