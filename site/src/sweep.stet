// Tries a build with one core, then two, and so on.
import ./build { Build }
import ./demand { Demand }
import ./idle { Idle }
import ./ram { Ram }
import ./rules
import ./schedule { Schedule }
import ./survey { Survey }

// How a build goes with this many jobs at once. `roomy_finish` is with twice the memory.
pub data Trial { cores: Int, finish: Int, idle: Idle, roomy_finish: Int }

// The same two times, if the build had no caps.
pub data UncappedTrial { finish: Int, roomy_finish: Int }

// The counts that have been tried so far. None is skipped, since one more core can make a build
// slower, by starting a job that then gets in the way of a more urgent one.
// The surveys have the safe settings, with this memory and with twice as much. Those and the
// uncapped trials are only needed for the counts that the compared machines can run.
pub type Sweep {
  pub readonly build: Build,
  pub readonly ram: Ram,
  pub readonly trials: List<Trial>,
  pub readonly survey: Survey,
  pub readonly roomy_survey: Survey,
  pub readonly uncapped: List<UncappedTrial>,
}
  claim @build.memory == @ram.for_jobs()
  claim @survey.build == @build and @roomy_survey.build == roomy_build(@build, @ram)
  claim every at, trial in @trials { trial.cores == at + 1 }
  claim every trial in @trials { trial.finish == finish_time(@build, trial.cores) }
  claim every trial in @trials { trial.idle == idle_time_with(@build, trial.cores) }
  claim every trial in @trials {
    trial.roomy_finish == finish_time(@roomy_survey.build, trial.cores)
  }
  claim every at, trial in @uncapped {
    trial.finish == finish_time(@build.without_caps(), at + 1)
      and trial.roomy_finish == finish_time(roomy_build(@build.without_caps(), @ram), at + 1)
  }

pub fn finish_time(build: Build, cores: Int) -> Int {
  claim rules.is_finish(Schedule(build, cores).batches, result)

  Schedule(build, cores).finish
}

pub fn idle_time_with(build: Build, cores: Int) -> Idle {
  idle.idle_time(idle.periods(Schedule(build, cores)))
}

// The same build on a machine with twice the memory.
pub fn roomy_build(build: Build, ram: Ram) -> Build { build.with_memory(ram.scaled(:twice).for_jobs()) }

pub fn Sweep.new(build: Build, ram: Ram) -> Sweep {
  require build.memory == ram.for_jobs()
  claim result.build == build and result.ram == ram and result.trials.is_empty()

  demand = Demand(build)
  roomy_survey = Survey(roomy_build(build, ram), demand)
  Sweep { build, ram, trials: [], survey: Survey(build, demand), roomy_survey, uncapped: [] }
}

// Tries one more core. It returns how many batches that laid out, as a measure of the effort.
pub fn Sweep.try_next(edit self) -> Int {
  claim @build == old @build and @ram == old @ram and @trials.size == old @trials.size + 1

  cores = @trials.size + 1
  schedule = Schedule(@build, cores)
  @trials.push(Trial {
    cores,
    finish: schedule.finish,
    idle: idle.idle_time(idle.periods(schedule)),
    roomy_finish: finish_time(@roomy_survey.build, cores),
  })

  schedule.batches.size
}

pub spec fn Sweep.steps(self) -> Int {
  @trials.size + @survey.found.size + @roomy_survey.found.size + @uncapped.size
}

// How many counts have their safe settings and their time with no caps, for both sizes of memory.
pub fn Sweep.surveyed(self) -> Int {
  min(min(@survey.found.size, @roomy_survey.found.size), @uncapped.size)
}

// Takes whichever of those is behind one count further, and returns the effort.
pub fn Sweep.survey_next(edit self) -> Int {
  require @surveyed() < @trials.size
  claim @build == old @build and @ram == old @ram and @trials == old @trials
  claim @steps() == old @steps() + 1

  trial = @trials[@surveyed()]
  if @survey.found.size < trial.cores { return @survey.try_next(trial.finish) }
  if @roomy_survey.found.size < trial.cores { return @roomy_survey.try_next(trial.roomy_finish) }
  @try_uncapped(trial)
}

// The trial is that of the same count with the build's own caps.
fn Sweep.try_uncapped(edit self, trial: Trial) -> Int {
  proved require @trials.get(@uncapped.size) == trial
  claim identical(self, Sweep { ..old self, uncapped: @uncapped })
  claim @uncapped.size == old @uncapped.size + 1

  build = @build.without_caps()
  if build == @build {
    @uncapped.push(UncappedTrial { finish: trial.finish, roomy_finish: trial.roomy_finish })
    return 0
  }

  schedule = Schedule(build, trial.cores)
  roomy_finish = finish_time(roomy_build(build, @ram), trial.cores)
  @uncapped.push(UncappedTrial { finish: schedule.finish, roomy_finish })

  // With no idle time to explain, it's about half the work of a trial.
  schedule.batches.size / 2
}
