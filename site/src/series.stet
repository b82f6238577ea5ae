// One build's finishing time with one job at once, then two, and so on.
import ./build { Build }
import ./rules
import ./schedule { Schedule }

pub fn finish_time(build: Build, cores: Int) -> Int {
  claim rules.is_finish(Schedule(build, cores).batches, result)

  Schedule(build, cores).finish
}

// No count is skipped, since one more core can make a build slower, by starting a job that then
// gets in the way of a more urgent one.
pub type Series { pub readonly build: Build, pub readonly finishes: List<Int> }
  claim every at, finish in @finishes { finish == finish_time(@build, at + 1) }

pub fn Series.new(build: Build) -> Series {
  claim result.build == build and result.finishes.is_empty()

  Series { build, finishes: [] }
}

// Times one more count, and returns its schedule.
pub fn Series.try_next(edit self) -> Schedule {
  claim @build == old @build and @finishes.size == old @finishes.size + 1
  claim result == Schedule(@build, @finishes.size)

  schedule = Schedule(@build, @finishes.size + 1)
  @finishes.push(schedule.finish)
  schedule
}

// Takes the next count's time from a series of the same build that's further on.
pub fn Series.copy_next(edit self, other: Series) {
  proved require other.build == @build and other.finishes.size > @finishes.size
  claim @build == old @build and @finishes.size == old @finishes.size + 1

  @finishes.push(other.finishes[@finishes.size])
}

pub fn Series.up_to(self, counts: Int) -> Series {
  require 0 <= counts <= @finishes.size
  claim result.build == @build and result.finishes == @finishes[..counts]

  Series { ..self, finishes: @finishes[..counts] }
}

pub fn Series.finish(self, count: Int) -> Int {
  require 1 <= count <= @finishes.size
  claim result == finish_time(@build, count)

  @finishes[count - 1]
}

// The least time that any count up to this one takes.
pub fn Series.best_within(self, most: Int) -> Int {
  require 1 <= most <= @finishes.size
  claim every count in 1..=most { result <= finish_time(@build, count) }
  claim any count in 1..=most { result == finish_time(@build, count) }

  @finishes[..most].min() else never
}

// The smallest count that takes no longer than this.
pub fn Series.fewest_within(self, time: Int) -> Int? {
  claim if result is some(fewest) {
    1 <= fewest <= @finishes.size
      and finish_time(@build, fewest) <= time
      and every count in 1..fewest { finish_time(@build, count) > time }
  }

  claim (result is none) == every count in 1..=@finishes.size { finish_time(@build, count) > time }

  (try @finishes.find_where(finish => finish <= time)) + 1
}
