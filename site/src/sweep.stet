// Everything that's worked out for each count of cores, with this memory and with twice as much.
//
// A count is first tried, which gives its time and its idle time for the chart. If the compared
// machines can run it, it's then compared, which adds its safe settings and its time with no caps.
import ./build { Build, Capping }
import ./demand { Demand }
import ./idle { Idle }
import ./ram { Ram, Scale }
import ./schedule { Schedule }
import ./series { Series, finish_time }
import ./survey { Survey }

// What's been found with one size of memory: the times with the caps kept and with them emptied,
// and the safe settings.
type Study { kept: Series, emptied: Series, survey: Survey }
  claim @emptied.build == @kept.build.without_caps() and @survey.build == @kept.build

fn Study.new(build: Build, demand: Demand) -> Study {
  proved require demand.stages == build.stages

  Study {
    kept: Series(build),
    emptied: Series(build.without_caps()),
    survey: Survey(build, demand),
  }
}

// This and `try_next_with_no_caps` return their effort, as a sweep's steps do.
fn Study.survey_next(edit self) -> Int { @survey.try_next(@kept.finish(@survey.found.size + 1)) }

fn Study.try_next_with_no_caps(edit self) -> Int {
  proved require @emptied.finishes.size < @kept.finishes.size

  if @emptied.build == @kept.build {
    @emptied.copy_next(@kept)
    return 0
  }

  // With no idle time to explain, it's about half the work of trying a count.
  @emptied.try_next().batches.size / 2
}

fn Study.up_to(self, tried: Int, compared: Int) -> Study {
  Study {
    kept: @kept.up_to(tried),
    emptied: @emptied.up_to(compared),
    survey: @survey.up_to(compared),
  }
}

// `idle` is only for the machine's own memory, with the caps kept.
pub type Sweep {
  pub readonly build: Build,
  pub readonly ram: Ram,
  idle: List<Idle>,
  same: Study,
  twice: Study,
}
  claim @build.memory == @ram.for_jobs() and @same.kept.build == @build
  claim @twice.kept.build == @build.with_memory(@ram.scaled(:twice).for_jobs())
  claim every at, time in @idle { time == idle_time_with(@build, at + 1) }
  claim @same.kept.finishes.size == @idle.size and @twice.kept.finishes.size == @idle.size
  claim @same.emptied.finishes.size == @twice.emptied.finishes.size

pub fn idle_time_with(build: Build, cores: Int) -> Idle {
  idle.idle_time(idle.periods(Schedule(build, cores)))
}

pub fn Sweep.new(build: Build, ram: Ram) -> Sweep {
  require build.memory == ram.for_jobs()
  claim result.build == build and result.ram == ram and result.tried() == 0

  (demand, roomy) = (Demand(build), build.with_memory(ram.scaled(:twice).for_jobs()))
  Sweep { build, ram, idle: [], same: Study(build, demand), twice: Study(roomy, demand) }
}

fn Sweep.study(self, memory: Scale) -> read Study {
  if memory == :same { @same } else { @twice }
}

pub fn Sweep.series(self, memory: Scale = :same, capping: Capping = :kept) -> read Series {
  claim result.build == @build.under(capping).with_memory(@ram.scaled(memory).for_jobs())

  study = @study(memory)
  if capping == :kept { study.kept } else { study.emptied }
}

pub fn Sweep.survey(self, memory: Scale = :same) -> read Survey {
  claim result.build == @build.with_memory(@ram.scaled(memory).for_jobs())

  @study(memory).survey
}

// How many counts have been tried.
pub fn Sweep.tried(self) -> Int { @idle.size }

// How many counts have their safe settings and their time with no caps, for both sizes of memory.
pub fn Sweep.compared(self) -> Int {
  min(min(@same.survey.found.size, @twice.survey.found.size), @same.emptied.finishes.size)
}

pub spec fn Sweep.has_compared_just(self, counts: Int) -> Bool {
  @same.survey.found.size == counts
    and @twice.survey.found.size == counts
    and @same.emptied.finishes.size == counts
}

pub spec fn Sweep.steps(self) -> Int {
  @idle.size + @same.survey.found.size + @twice.survey.found.size + @same.emptied.finishes.size
}

// Tries one more count. It returns how many batches that laid out with the machine's own memory, as
// a measure of the effort.
pub fn Sweep.try_next(edit self) -> Int {
  claim @build == old @build and @ram == old @ram and @tried() == old @tried() + 1

  schedule = @same.kept.try_next()
  @idle.push(idle.idle_time(idle.periods(schedule)))
  _ = @twice.kept.try_next()
  schedule.batches.size
}

// Does one of the three steps that compare the next count, and returns the effort.
pub fn Sweep.compare_next(edit self) -> Int {
  require @compared() < @tried()
  claim @build == old @build and @ram == old @ram and @tried() == old @tried()
  claim @steps() == old @steps() + 1

  done = @compared()
  if @same.survey.found.size == done { return @same.survey_next() }
  if @twice.survey.found.size == done { return @twice.survey_next() }
  _ = @twice.try_next_with_no_caps()
  @same.try_next_with_no_caps()
}

// Leaves out the counts that were only needed for an earlier plan.
pub fn Sweep.up_to(self, tried: Int, compared: Int) -> Sweep {
  require 0 <= tried <= @tried() and 0 <= compared <= @compared()
  claim result.build == @build and result.ram == @ram
  claim result.tried() == tried and result.has_compared_just(compared)

  (same, twice) = (@same.up_to(tried, compared), @twice.up_to(tried, compared))
  Sweep { ..self, idle: @idle[..tried], same, twice }
}

// How the plan's own build goes with this many jobs at once.
pub data Trial { cores: Int, finish: Int, idle: Idle }

// The trial is one of those that were tried, and its figures are those of its schedule.
pub spec fn Sweep.has(self, trial: Trial) -> Bool {
  1 <= trial.cores <= @tried()
    and trial.finish == finish_time(@build, trial.cores)
    and trial.idle == idle_time_with(@build, trial.cores)
}

pub fn Sweep.trial(self, cores: Int) -> Trial {
  require 1 <= cores <= @tried()
  claim result.cores == cores and @has(result)

  Trial { cores, finish: @same.kept.finish(cores), idle: @idle[cores - 1] }
}

pub fn Sweep.trials(self) -> List<Trial> {
  claim result.size == @tried()
    and every at, trial in result { trial.cores == at + 1 and @has(trial) }

  List.filled_by(@tried(), at => @trial(at + 1))
}
