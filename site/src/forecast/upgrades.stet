// What twice the cores, twice the memory or both would save.
part of forecast

pub table Upgrade | label: Str         | core_factor: Int | memory_factor: Int {
  as_it_is        | "This machine"     | 1                | 1
  cores           | "Twice the cores"  | 2                | 1
  memory          | "Twice the memory" | 1                | 2
  both            | "Twice both"       | 2                | 2
}

pub data Machine { cores: Int, ram: Ram }

pub fn Forecast.machine(self, upgrade: Upgrade) -> Machine {
  claim result.cores == if upgrade is :cores | :both { 2 * @cores } else { @cores }
  claim result.ram.whole == if upgrade is :memory | :both { 2 * @ram.whole } else { @ram.whole }
  claim result.ram.set_aside == @ram.set_aside

  ram = if upgrade.memory_factor == 2 { @ram.doubled() } else { @ram }
  Machine { cores: @cores * upgrade.core_factor, ram }
}

// Some count of jobs at once takes this long on the machine, and none takes less.
pub spec fn is_best_time(build: Build, machine: Machine, time: Int) -> Bool {
  machine.ram.for_jobs() >= build.memory
    and (every count in 1..=machine.cores {
      time <= finish_time(build.with_memory(machine.ram.for_jobs()), count)
    })
    and any count in 1..=machine.cores {
      time == finish_time(build.with_memory(machine.ram.for_jobs()), count)
    }
}

// The time on the upgraded machine with this many jobs at once.
fn Forecast.finish_at(self, count: Int, upgrade: Upgrade, pace: Pace) -> Int {
  require 1 <= count <= 2 * @cores

  match (pace, upgrade.memory_factor == 2) {
    (:capped, false) => @trials[count - 1].finish
    (:capped, true) => @trials[count - 1].roomy_finish
    (:uncapped, false) => @uncapped[count - 1].finish
    (:uncapped, true) => @uncapped[count - 1].roomy_finish
  }
}

pub spec fn Forecast.build_at(self, pace: Pace) -> Build {
  if pace == :capped { @build } else { @build.without_caps() }
}

// The best time on the upgraded machine, at whichever count suits it. Here and below, `pace` says
// whether the build keeps its caps or has them emptied.
pub fn Forecast.finish_with(self, upgrade: Upgrade, pace: Pace = :capped) -> Int {
  claim is_best_time(@build_at(pace), @machine(upgrade), result)
  claim every count in 1..=@cores * upgrade.core_factor {
    result <= @finish_at(count, upgrade, pace)
  }

  claim any count in 1..=@cores * upgrade.core_factor { result == @finish_at(count, upgrade, pace) }

  machine = @machine(upgrade)
  prove every count in 1..=machine.cores {
    @finish_at(count, upgrade, pace)
      == finish_time(@build_at(pace).with_memory(machine.ram.for_jobs()), count)
  }

  var best = @finish_at(1, upgrade, pace)
  for count in 2..=machine.cores {
    invariant every fewer in 1..count { best <= @finish_at(fewer, upgrade, pace) }
    invariant any fewer in 1..count { best == @finish_at(fewer, upgrade, pace) }

    best = min(best, @finish_at(count, upgrade, pace))
  }

  best
}

pub fn Forecast.saving(self, upgrade: Upgrade, pace: Pace = :capped) -> Int {
  claim @finish_with(upgrade, pace: pace) + result == @finish_with(:as_it_is, pace: pace)

  // A machine can always leave its extra cores out, so they never cost time.
  claim if upgrade == :cores { result >= 0 }

  @finish_with(:as_it_is, pace: pace) - @finish_with(upgrade, pace: pace)
}

pub fn Forecast.is_slight(self, upgrade: Upgrade, pace: Pace = :capped) -> Bool {
  is_near(@finish_with(:as_it_is, pace: pace), @finish_with(upgrade, pace: pace))
}

pub type BetterBuy = cores | memory | either | only_both | neither

pub fn Forecast.better_buy(self, pace: Pace = :capped) -> BetterBuy {
  spec as_it_is = @finish_with(:as_it_is, pace: pace)
  spec with_cores = @finish_with(:cores, pace: pace)
  spec with_memory = @finish_with(:memory, pace: pace)

  // Nobody is told to buy something that saves no time, or less than the other would.
  claim (result == :cores) == (with_cores < min(with_memory, as_it_is))
  claim (result == :memory) == (with_memory < min(with_cores, as_it_is))
  claim (result == :either) == (with_cores == with_memory < as_it_is)

  // Nobody is told to buy both if one would help, or to buy nothing if anything would.
  claim (result == :only_both) == every upgrade: Upgrade {
    (@finish_with(upgrade, pace: pace) < as_it_is) == (upgrade == :both)
  }

  claim (result == :neither)
    == every upgrade: Upgrade { @finish_with(upgrade, pace: pace) >= as_it_is }

  (by_cores, by_memory) = (@saving(:cores, pace: pace), @saving(:memory, pace: pace))
  if by_cores <= 0 and by_memory <= 0 {
    return if @saving(:both, pace: pace) > 0 { :only_both } else { :neither }
  }

  if by_cores == by_memory { :either } else if by_cores > by_memory { :cores } else { :memory }
}
