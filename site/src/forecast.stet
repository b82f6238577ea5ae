// A finished sweep, with the machine and the deadline. Each part draws one kind of conclusion from
// it.
import ./build { Build, Capping }
import ./chains { Chain, Pace }
import ./demand
import ./idle
import ./plan { JobCount, Stage, rounds }
import ./ram { Ram, Scale }
import ./schedule { Schedule }
import ./series { finish_time }
import ./survey { Settings, are_safe, are_timed_truly }
import ./sweep { Sweep, Trial }

part forecast/recommendation, forecast/limit, forecast/safe_settings, forecast/upgrades

// Cores have stopped helping once the build is within this many percent of its best time.
pub const near_enough_percent = 5

// How many counts to try for a machine. It's enough to show what doubling its cores would do, and
// it goes up in large steps, so that the chart holds still while the cores are changed.
pub fn counts_to_try(cores: Int) -> Int {
  claim result >= 2 * cores

  var count = 64
  while count < 2 * cores { count *= 2 }
  count
}

// `floor` is the best time that was found with any number of cores, including one for every job.
// `chain` is the longest without caps, and `capped_chain` the longest with their rounds counted.
pub type Forecast {
  pub readonly sweep: Sweep,
  pub readonly cores: Int,
  pub readonly deadline: Int,
  pub readonly chain: Chain,
  pub readonly capped_chain: Chain,
  pub readonly floor: Int,
}
  claim @cores >= 1 and @sweep.tried() >= 2 * @cores and @sweep.tried() == counts_to_try(@cores)
  claim @sweep.has_compared_just(2 * @cores)
  claim is_binding(@sweep.build, :uncapped, @chain)
    and is_binding(@sweep.build, :capped, @capped_chain)
  claim @floor <= unlimited_time(@sweep.build)
    and every count in 1..=@sweep.tried() { @floor <= finish_time(@sweep.build, count) }
  claim @floor == unlimited_time(@sweep.build)
    or any count in 1..=@sweep.tried() { @floor == finish_time(@sweep.build, count) }

// The chain is a real one and the longest, and no schedule at that pace ends sooner.
spec fn is_binding(build: Build, pace: Pace, chain: Chain) -> Bool {
  chains.is_real(build.stages, pace, chain)
    and chains.is_longest(build.stages, pace, chain)
    and chains.is_unbeatable(build.stages, pace, chain.time)
}

pub fn Forecast.new(sweep: Sweep, cores: Int, deadline: Int) -> Forecast {
  require cores >= 1 and sweep.tried() >= counts_to_try(cores) and sweep.compared() >= 2 * cores
  claim result.sweep.build == sweep.build and result.sweep.ram == sweep.ram
  claim result.cores == cores and result.deadline == deadline

  (build, needed) = (sweep.build, sweep.up_to(counts_to_try(cores), 2 * cores))
  floor = min(unlimited_time(build), needed.series().best_within(needed.tried()))
  (chain, capped_chain) = (build.longest_chain(:uncapped), build.longest_chain(:capped))
  proof chains.no_schedule_beats(build.stages, :uncapped, chain)
  proof chains.no_schedule_beats(build.stages, :capped, capped_chain)
  Forecast { sweep: needed, cores, deadline, chain, capped_chain, floor }
}

// How long the build takes with a core for every job.
fn unlimited_time(build: Build) -> Int {
  spec jobs = build.stages.sum(stage => Int(stage.jobs))
  claim if jobs >= 1 { result == finish_time(build, jobs) }

  finish_time(build, unlimited_cores(build))
}

fn unlimited_cores(build: Build) -> Int { max(1, build.stages.sum(stage => Int(stage.jobs))) }

pub fn Forecast.has_caps(self) -> Bool { @sweep.build.stages.any(stage => stage.cap is not none) }

// The longest time that's still near enough to the best.
fn slowest_near(best: Int) -> Int { (best * (100 + near_enough_percent)).floor_div(100) }

fn is_near(time: Int, best: Int) -> Bool { time <= slowest_near(best) }
