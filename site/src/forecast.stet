// A finished sweep, with the machine and the deadline. Each part draws one kind of conclusion from
// it.
import ./build { Build, Capping }
import ./chains { Chain, Pace }
import ./demand
import ./idle
import ./plan { JobCount, Stage, rounds }
import ./ram { Ram, Scale }
import ./schedule { Schedule }
import ./survey { Settings, Survey, are_safe, are_timed_truly }
import ./sweep { Sweep, Trial, UncappedTrial, finish_time, idle_time_with, roomy_build }

part forecast/recommendation, forecast/limit, forecast/safe_settings, forecast/upgrades

// Cores have stopped helping once the build is within this many percent of its best time.
pub const near_enough_percent = 5

// How many counts to try for a machine. It's enough to show what doubling its cores would do, and
// it goes up in large steps, so that the chart holds still while the cores are changed.
pub fn counts_to_try(cores: Int) -> Int {
  claim result >= 2 * cores

  var count = 64
  while count < 2 * cores { count *= 2 }
  count
}

// `floor` is the best time that was found with any number of cores, including one for every job.
// `chain` is the longest without caps, and `capped_chain` the longest with their rounds counted.
pub type Forecast {
  pub readonly build: Build,
  pub readonly ram: Ram,
  pub readonly cores: Int,
  pub readonly deadline: Int,
  pub readonly trials: List<Trial>,
  pub readonly chain: Chain,
  pub readonly capped_chain: Chain,
  pub readonly floor: Int,
  pub readonly survey: Survey,
  pub readonly roomy_survey: Survey,
  pub readonly uncapped: List<UncappedTrial>,
}
  claim @build.memory == @ram.for_jobs()
  claim @survey.build == @build and @roomy_survey.build == roomy_build(@build, @ram)
  claim @survey.found.size == 2 * @cores and @roomy_survey.found.size == 2 * @cores
  claim @cores >= 1 and @trials.size >= 2 * @cores and @trials.size == counts_to_try(@cores)
  claim every at, trial in @trials { trial.cores == at + 1 }
  claim every trial in @trials { trial.finish == finish_time(@build, trial.cores) }
  claim every trial in @trials { trial.idle == idle_time_with(@build, trial.cores) }
  claim every trial in @trials {
    trial.roomy_finish == finish_time(@roomy_survey.build, trial.cores)
  }
  claim @uncapped.size == 2 * @cores and every at, trial in @uncapped {
    trial.finish == finish_time(@build.without_caps(), at + 1)
      and trial.roomy_finish == finish_time(roomy_build(@build.without_caps(), @ram), at + 1)
  }
  claim is_binding(@build, :uncapped, @chain) and is_binding(@build, :capped, @capped_chain)
  claim @floor <= unlimited_time(@build) and every trial in @trials { @floor <= trial.finish }
  claim @floor == unlimited_time(@build) or any trial in @trials { @floor == trial.finish }

// The chain is a real one and the longest, and no schedule at that pace ends sooner.
spec fn is_binding(build: Build, pace: Pace, chain: Chain) -> Bool {
  chains.is_real(build.stages, pace, chain)
    and chains.is_longest(build.stages, pace, chain)
    and chains.is_unbeatable(build.stages, pace, chain.time)
}

pub fn Forecast.new(sweep: Sweep, cores: Int, deadline: Int) -> Forecast {
  require cores >= 1 and sweep.trials.size >= counts_to_try(cores) and sweep.surveyed() >= 2 * cores
  claim result.build == sweep.build and result.ram == sweep.ram
  claim result.cores == cores and result.deadline == deadline

  (build, ram) = (sweep.build, sweep.ram)
  trials = sweep.trials[..counts_to_try(cores)]
  unlimited = unlimited_time(build)
  floor = min(unlimited, trials.map(trial => trial.finish).min() else unlimited)
  (chain, capped_chain) = (build.longest_chain(:uncapped), build.longest_chain(:capped))
  proof chains.no_schedule_beats(build.stages, :uncapped, chain)
  proof chains.no_schedule_beats(build.stages, :capped, capped_chain)
  (survey, roomy_survey) = (sweep.survey.up_to(2 * cores), sweep.roomy_survey.up_to(2 * cores))
  uncapped = sweep.uncapped[..2 * cores]
  Forecast {
    build,
    ram,
    cores,
    deadline,
    trials,
    chain,
    capped_chain,
    floor,
    survey,
    roomy_survey,
    uncapped,
  }
}

// How long the build takes with a core for every job.
fn unlimited_time(build: Build) -> Int {
  spec jobs = build.stages.sum(stage => Int(stage.jobs))
  claim if jobs >= 1 { result == finish_time(build, jobs) }

  finish_time(build, unlimited_cores(build))
}

fn unlimited_cores(build: Build) -> Int { max(1, build.stages.sum(stage => Int(stage.jobs))) }

pub fn Forecast.has_caps(self) -> Bool { @build.stages.any(stage => stage.cap is not none) }

fn is_near(time: Int, best: Int) -> Bool { time * 100 <= best * (100 + near_enough_percent) }
