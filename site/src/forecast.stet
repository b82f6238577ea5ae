// Draws conclusions from a sweep: how many jobs to run, what limits the build, and what to buy.
import ./build { Build }
import ./chains { Chain, Pace }
import ./demand
import ./idle
import ./plan { JobCount, Stage, rounds }
import ./ram { Ram }
import ./schedule { Schedule }
import ./survey { Settings, Survey, are_safe, are_timed_truly }
import ./sweep { Sweep, Trial, UncappedTrial, finish_time, idle_time_with, roomy_build }

// Cores have stopped helping once the build is within this many percent of its best time.
pub const near_enough_percent = 5

// How many counts to try for a machine. It's enough to show what doubling its cores would do, and
// it goes up in large steps, so that the chart holds still while the cores are changed.
pub fn counts_to_try(cores: Int) -> Int {
  claim result >= 2 * cores

  var count = 64
  while count < 2 * cores { count *= 2 }
  count
}

// What keeps a build from going faster, however many cores it gets.
pub type Limit = memory | chain | both

// `floor` is the best time that was found with any number of cores, including one for every job.
// `chain` is the longest without caps, and `capped_chain` the longest with their rounds counted.
pub type Forecast {
  pub readonly build: Build,
  pub readonly ram: Ram,
  pub readonly cores: Int,
  pub readonly deadline: Int,
  pub readonly trials: List<Trial>,
  pub readonly chain: Chain,
  pub readonly capped_chain: Chain,
  pub readonly floor: Int,
  pub readonly survey: Survey,
  pub readonly roomy_survey: Survey,
  pub readonly uncapped: List<UncappedTrial>,
}
  claim @build.memory == @ram.for_jobs()
  claim @survey.build == @build and @roomy_survey.build == roomy_build(@build, @ram)
  claim @survey.found.size == 2 * @cores and @roomy_survey.found.size == 2 * @cores
  claim @cores >= 1 and @trials.size >= 2 * @cores and @trials.size == counts_to_try(@cores)
  claim every at, trial in @trials { trial.cores == at + 1 }
  claim every trial in @trials { trial.finish == finish_time(@build, trial.cores) }
  claim every trial in @trials { trial.idle == idle_time_with(@build, trial.cores) }
  claim every trial in @trials {
    trial.roomy_finish == finish_time(@roomy_survey.build, trial.cores)
  }
  claim @uncapped.size == 2 * @cores and every at, trial in @uncapped {
    trial.finish == finish_time(@build.without_caps(), at + 1)
      and trial.roomy_finish == finish_time(roomy_build(@build.without_caps(), @ram), at + 1)
  }
  claim is_binding(@build, :uncapped, @chain) and is_binding(@build, :capped, @capped_chain)
  claim @floor <= unlimited_time(@build) and every trial in @trials { @floor <= trial.finish }
  claim @floor == unlimited_time(@build) or any trial in @trials { @floor == trial.finish }

// The chain is a real one and the longest, and no schedule at that pace ends sooner.
spec fn is_binding(build: Build, pace: Pace, chain: Chain) -> Bool {
  chains.is_real(build.stages, pace, chain)
    and chains.is_longest(build.stages, pace, chain)
    and chains.is_unbeatable(build.stages, pace, chain.time)
}

pub fn Forecast.new(sweep: Sweep, cores: Int, deadline: Int) -> Forecast {
  require cores >= 1 and sweep.trials.size >= counts_to_try(cores) and sweep.surveyed() >= 2 * cores
  claim result.build == sweep.build and result.ram == sweep.ram
  claim result.cores == cores and result.deadline == deadline

  (build, ram) = (sweep.build, sweep.ram)
  trials = sweep.trials[..counts_to_try(cores)]
  unlimited = unlimited_time(build)
  floor = min(unlimited, trials.map(trial => trial.finish).min() else unlimited)
  (chain, capped_chain) = (build.longest_chain(:uncapped), build.longest_chain(:capped))
  proof chains.no_schedule_beats(build.stages, :uncapped, chain)
  proof chains.no_schedule_beats(build.stages, :capped, capped_chain)
  (survey, roomy_survey) = (sweep.survey.up_to(2 * cores), sweep.roomy_survey.up_to(2 * cores))
  uncapped = sweep.uncapped[..2 * cores]
  Forecast {
    build,
    ram,
    cores,
    deadline,
    trials,
    chain,
    capped_chain,
    floor,
    survey,
    roomy_survey,
    uncapped,
  }
}

// How long the build takes with a core for every job.
fn unlimited_time(build: Build) -> Int {
  spec jobs = build.stages.sum(stage => Int(stage.jobs))
  claim if jobs >= 1 { result == finish_time(build, jobs) }

  finish_time(build, unlimited_cores(build))
}

fn unlimited_cores(build: Build) -> Int { max(1, build.stages.sum(stage => Int(stage.jobs))) }

// If the build has no use for more cores than were tried, every higher count goes as the last did.
fn Forecast.has_tried_enough(self) -> Bool {
  unlimited = Schedule(@build, unlimited_cores(@build))
  idle.periods(unlimited).all(period => period.busy <= @trials.size)
}

// The smallest count that was tried and meets the deadline.
pub fn Forecast.recommended(self) -> Trial? {
  claim if result is some(chosen) {
    @trials.has(chosen)
      and finish_time(@build, chosen.cores) <= @deadline
      and every trial in @trials { trial.cores >= chosen.cores or trial.finish > @deadline }
  }

  claim (result is none) == every trial in @trials { trial.finish > @deadline }

  @trials.first_where(trial => trial.finish <= @deadline)
}

// What stands in the way if no count that was tried meets the deadline. It's `likely_memory` if a
// core for every job is too slow, but a count that wasn't tried could be quicker.
pub type Lateness = chain | caps | memory | likely_memory | too_few_cores

pub fn Forecast.why_late(self) -> Lateness {
  claim (result == :chain) == (@chain.time > @deadline)
  claim (result == :caps) == (@chain.time <= @deadline < @capped_chain.time)

  // Nobody is told to give up on a deadline that some machine could meet, or to buy cores in vain.
  claim if result == :chain {
    chains.is_unbeatable(@build.stages, :uncapped, @deadline + 1)
  }

  claim if result == :caps { chains.is_unbeatable(@build.stages, :capped, @deadline + 1) }
  claim if result is :memory | :likely_memory {
    @capped_chain.time <= @deadline < unlimited_time(@build)
  }

  claim if result == :too_few_cores and @recommended() is none {
    unlimited_time(@build) <= @deadline
  }

  if @chain.time > @deadline { return :chain }
  if @capped_chain.time > @deadline { return :caps }
  if @floor <= @deadline { return :too_few_cores }
  if @has_tried_enough() { :memory } else { :likely_memory }
}

// The most memory that this many jobs at once could take if nothing held them back, as under a
// plain `make -j`.
pub fn Forecast.unchecked_memory(self, cores: Int) -> Int {
  claim demand.is_enough(@build.stages, cores, result)

  @survey.demand.unchecked(cores)
}

// What to tell a build tool that doesn't hold jobs back for memory.
pub fn Forecast.safe_settings(self) -> Settings {
  claim are_safe(@build, result) and are_timed_truly(@build, result) and result.count <= @cores
  claim @survey.has_none_better(@cores, @deadline, result)

  @survey.best_for(@cores, @deadline)
}

pub fn Forecast.has_caps(self) -> Bool { @build.stages.any(stage => stage.cap is not none) }

pub fn Forecast.is_safely_in_time(self) -> Bool { @safe_settings().finish <= @deadline }

// The stages whose caps the safe settings add or lower, each with its new cap.
pub fn Forecast.suggestions(self) -> List<(Stage, JobCount)> {
  caps = @safe_settings().caps.of_stages
  var found = List<(Stage, JobCount)>()
  for at, stage in @build.stages {
    if caps[at] is some(cap) and cap != stage.cap { found.push((stage, cap)) }
  }

  found
}

// Caps can make a build quicker, so safe settings on this machine or one with twice the cores can
// meet the deadline with a count that's smaller than the recommended one, or where there's none.
pub fn Forecast.is_outdone_by_caps(self) -> Bool {
  safe = @survey.best_for(2 * @cores, @deadline)
  safe.finish <= @deadline and not (@recommended() is some(chosen) and chosen.cores <= safe.count)
}

// If the safe settings are late, the stages that keep them from using all of the machine's cores.
pub fn Forecast.clash(self) -> List<Stage> {
  if @is_safely_in_time() { return [] }
  positions = @survey.demand.clash(@build.memory) else return []
  if positions.size > @cores { [] } else { positions.map(at => @build.stages[at]) }
}

// The quickest way to use this many cores, which may leave some of them out.
pub fn Forecast.fastest_within(self, cores: Int) -> Trial {
  require 1 <= cores <= @trials.size
  claim result.cores <= cores and @trials.has(result)
  claim every trial in @trials { trial.cores > cores or result.finish <= trial.finish }

  @trials[..cores].min_by(trial => trial.finish) else never
}

// The count at which more cores stop helping, or none if they still help at the last one tried.
pub fn Forecast.knee(self) -> Trial? {
  claim if result is some(found) { @trials.has(found) and found.finish * 100 <= @floor * 105 }
  claim every trial in @trials {
    trial.finish * 100 > @floor * 105 or (result is some(found) and found.cores <= trial.cores)
  }

  @trials.first_where(trial => is_near(trial.finish, @floor))
}

// With a core for every job, only memory can keep a build from the time of its longest chain,
// rounds included. It gets all the blame if it more than doubles that time.
pub fn Forecast.limit(self) -> Limit {
  if is_near(@floor, @capped_chain.time) { return :chain }
  if @floor > 2 * @capped_chain.time { :memory } else { :both }
}

// The stages whose caps make the longest chain longer than it would be without any.
pub fn Forecast.lengthened_by(self) -> List<Stage> {
  if @capped_chain.time == @chain.time { return [] }
  @capped_chain.positions
    .map(at => @build.stages[at])
    .filter(stage => rounds(stage.jobs, stage.cap) > 1)
}

// Whether caps add enough to the longest chain to be called the limit in its place.
pub fn Forecast.is_held_by_caps(self) -> Bool { not is_near(@capped_chain.time, @chain.time) }

fn is_near(time: Int, best: Int) -> Bool { time * 100 <= best * (100 + near_enough_percent) }

pub table Upgrade | label: Str         | core_factor: Int | memory_factor: Int {
  as_it_is        | "This machine"     | 1                | 1
  cores           | "Twice the cores"  | 2                | 1
  memory          | "Twice the memory" | 1                | 2
  both            | "Twice both"       | 2                | 2
}

pub data Machine { cores: Int, ram: Ram }

pub fn Forecast.machine(self, upgrade: Upgrade) -> Machine {
  claim result.cores == if upgrade is :cores | :both { 2 * @cores } else { @cores }
  claim result.ram.whole == if upgrade is :memory | :both { 2 * @ram.whole } else { @ram.whole }
  claim result.ram.set_aside == @ram.set_aside

  ram = if upgrade.memory_factor == 2 { @ram.doubled() } else { @ram }
  Machine { cores: @cores * upgrade.core_factor, ram }
}

// Some count of jobs at once takes this long on the machine, and none takes less.
pub spec fn is_best_time(build: Build, machine: Machine, time: Int) -> Bool {
  machine.ram.for_jobs() >= build.memory
    and (every count in 1..=machine.cores {
      time <= finish_time(build.with_memory(machine.ram.for_jobs()), count)
    })
    and any count in 1..=machine.cores {
      time == finish_time(build.with_memory(machine.ram.for_jobs()), count)
    }
}

// The time on the upgraded machine with this many jobs at once.
fn Forecast.finish_at(self, count: Int, upgrade: Upgrade, pace: Pace) -> Int {
  require 1 <= count <= 2 * @cores

  match (pace, upgrade.memory_factor == 2) {
    (:capped, false) => @trials[count - 1].finish
    (:capped, true) => @trials[count - 1].roomy_finish
    (:uncapped, false) => @uncapped[count - 1].finish
    (:uncapped, true) => @uncapped[count - 1].roomy_finish
  }
}

pub spec fn Forecast.build_at(self, pace: Pace) -> Build {
  if pace == :capped { @build } else { @build.without_caps() }
}

// The best time on the upgraded machine, at whichever count suits it. Here and below, `pace` says
// whether the build keeps its caps or has them emptied.
pub fn Forecast.finish_with(self, upgrade: Upgrade, pace: Pace = :capped) -> Int {
  claim is_best_time(@build_at(pace), @machine(upgrade), result)
  claim every count in 1..=@cores * upgrade.core_factor {
    result <= @finish_at(count, upgrade, pace)
  }

  claim any count in 1..=@cores * upgrade.core_factor { result == @finish_at(count, upgrade, pace) }

  machine = @machine(upgrade)
  prove every count in 1..=machine.cores {
    @finish_at(count, upgrade, pace)
      == finish_time(@build_at(pace).with_memory(machine.ram.for_jobs()), count)
  }

  var best = @finish_at(1, upgrade, pace)
  for count in 2..=machine.cores {
    invariant every fewer in 1..count { best <= @finish_at(fewer, upgrade, pace) }
    invariant any fewer in 1..count { best == @finish_at(fewer, upgrade, pace) }

    best = min(best, @finish_at(count, upgrade, pace))
  }

  best
}

// The quickest safe settings on the upgraded machine.
pub fn Forecast.quickest_safe(self, upgrade: Upgrade) -> Settings {
  spec upgraded = @build.with_memory(@machine(upgrade).ram.for_jobs())
  claim are_safe(upgraded, result) and are_timed_truly(upgraded, result)
  claim result.count <= @machine(upgrade).cores
  claim if upgrade is :memory | :both {
    @roomy_survey.has_none_quicker(@machine(upgrade).cores, result)
  } else {
    @survey.has_none_quicker(@machine(upgrade).cores, result)
  }

  cores = @machine(upgrade).cores
  if upgrade.memory_factor == 2 { @roomy_survey.quickest(cores) } else { @survey.quickest(cores) }
}

pub fn Forecast.saving(self, upgrade: Upgrade, pace: Pace = :capped) -> Int {
  claim @finish_with(upgrade, pace: pace) + result == @finish_with(:as_it_is, pace: pace)

  // A machine can always leave its extra cores out, so they never cost time.
  claim if upgrade == :cores { result >= 0 }

  @finish_with(:as_it_is, pace: pace) - @finish_with(upgrade, pace: pace)
}

pub fn Forecast.is_slight(self, upgrade: Upgrade, pace: Pace = :capped) -> Bool {
  is_near(@finish_with(:as_it_is, pace: pace), @finish_with(upgrade, pace: pace))
}

pub type BetterBuy = cores | memory | either | only_both | neither

pub fn Forecast.better_buy(self, pace: Pace = :capped) -> BetterBuy {
  spec as_it_is = @finish_with(:as_it_is, pace: pace)
  spec with_cores = @finish_with(:cores, pace: pace)
  spec with_memory = @finish_with(:memory, pace: pace)

  // Nobody is told to buy something that saves no time, or less than the other would.
  claim (result == :cores) == (with_cores < min(with_memory, as_it_is))
  claim (result == :memory) == (with_memory < min(with_cores, as_it_is))
  claim (result == :either) == (with_cores == with_memory < as_it_is)

  // Nobody is told to buy both if one would help, or to buy nothing if anything would.
  claim (result == :only_both) == every upgrade: Upgrade {
    (@finish_with(upgrade, pace: pace) < as_it_is) == (upgrade == :both)
  }

  claim (result == :neither)
    == every upgrade: Upgrade { @finish_with(upgrade, pace: pace) >= as_it_is }

  (by_cores, by_memory) = (@saving(:cores, pace: pace), @saving(:memory, pace: pace))
  if by_cores <= 0 and by_memory <= 0 {
    return if @saving(:both, pace: pace) > 0 { :only_both } else { :neither }
  }

  if by_cores == by_memory { :either } else if by_cores > by_memory { :cores } else { :memory }
}
