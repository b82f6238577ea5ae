// Tries a build with one core, then two, and so on.
import ./build { Build }
import ./demand { Demand }
import ./idle { Idle }
import ./ram { Ram }
import ./rules
import ./schedule { Schedule }
import ./survey { Survey }

// How a build goes with this many jobs at once. `roomy_finish` is with twice the memory.
pub data Trial { cores: Int, finish: Int, idle: Idle, roomy_finish: Int }

// The counts that have been tried so far. None is skipped, since one more core can make a build
// slower, by starting a job that then gets in the way of a more urgent one.
// The surveys have the safe settings, with this memory and with twice as much.
pub type Sweep {
  pub readonly build: Build,
  pub readonly ram: Ram,
  pub readonly trials: List<Trial>,
  pub readonly survey: Survey,
  pub readonly roomy_survey: Survey,
}
  claim @build.memory == @ram.for_jobs()
  claim @survey.build == @build and @roomy_survey.build == roomy_build(@build, @ram)
  claim every at, trial in @trials { trial.cores == at + 1 }
  claim every trial in @trials { trial.finish == finish_time(@build, trial.cores) }
  claim every trial in @trials { trial.idle == idle_time_with(@build, trial.cores) }
  claim every trial in @trials {
    trial.roomy_finish == finish_time(@roomy_survey.build, trial.cores)
  }

pub fn finish_time(build: Build, cores: Int) -> Int {
  claim rules.is_finish(Schedule(build, cores).batches, result)

  Schedule(build, cores).finish
}

pub fn idle_time_with(build: Build, cores: Int) -> Idle {
  idle.idle_time(idle.periods(Schedule(build, cores)))
}

// The same build on a machine with twice the memory.
pub fn roomy_build(build: Build, ram: Ram) -> Build { build.with_memory(ram.doubled().for_jobs()) }

pub fn Sweep.new(build: Build, ram: Ram) -> Sweep {
  require build.memory == ram.for_jobs()
  claim result.build == build and result.ram == ram and result.trials.is_empty()

  demand = Demand(build)
  roomy_survey = Survey(roomy_build(build, ram), demand)
  Sweep { build, ram, trials: [], survey: Survey(build, demand), roomy_survey }
}

// Tries one more core. It returns how many batches that laid out, as a measure of the effort.
pub fn Sweep.try_next(edit self) -> Int {
  claim @build == old @build and @ram == old @ram and @trials.size == old @trials.size + 1

  cores = @trials.size + 1
  schedule = Schedule(@build, cores)
  @trials.push(Trial {
    cores,
    finish: schedule.finish,
    idle: idle.idle_time(idle.periods(schedule)),
    roomy_finish: finish_time(@roomy_survey.build, cores),
  })

  schedule.batches.size
}

pub spec fn Sweep.steps(self) -> Int {
  @trials.size + @survey.found.size + @roomy_survey.found.size
}

// How many counts have their safe settings for both sizes of memory.
pub fn Sweep.surveyed(self) -> Int { min(@survey.found.size, @roomy_survey.found.size) }

// Takes the survey that's behind one count further, and returns the effort.
pub fn Sweep.survey_next(edit self) -> Int {
  require @surveyed() < @trials.size
  claim @build == old @build and @ram == old @ram and @trials == old @trials
  claim @steps() == old @steps() + 1

  trial = @trials[@surveyed()]
  if @survey.found.size < trial.cores { return @survey.try_next(trial.finish) }
  @roomy_survey.try_next(trial.roomy_finish)
}
