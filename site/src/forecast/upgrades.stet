// What twice the cores, twice the memory or both would save.
part of forecast

pub table Upgrade | label: Str         | core_scale: Scale | memory_scale: Scale {
  as_it_is        | "This machine"     | :same             | :same
  cores           | "Twice the cores"  | :twice            | :same
  memory          | "Twice the memory" | :same             | :twice
  both            | "Twice both"       | :twice            | :twice
}

pub data Machine { cores: Int, ram: Ram }

pub fn Forecast.machine(self, upgrade: Upgrade) -> Machine {
  claim result.cores == if upgrade is :cores | :both { 2 * @cores } else { @cores }
  claim result.ram.whole
    == if upgrade is :memory | :both { 2 * @sweep.ram.whole } else { @sweep.ram.whole }
  claim result.ram.set_aside == @sweep.ram.set_aside

  Machine {
    cores: @cores * upgrade.core_scale.factor,
    ram: @sweep.ram.scaled(upgrade.memory_scale),
  }
}

// Some count of jobs at once takes this long on the machine, and none takes less.
pub spec fn is_best_time(build: Build, machine: Machine, time: Int) -> Bool {
  machine.ram.for_jobs() >= build.memory
    and (every count in 1..=machine.cores {
      time <= finish_time(build.with_memory(machine.ram.for_jobs()), count)
    })
    and any count in 1..=machine.cores {
      time == finish_time(build.with_memory(machine.ram.for_jobs()), count)
    }
}

// The best time on the upgraded machine, at whichever count suits it.
pub fn Forecast.finish_with(self, upgrade: Upgrade, capping: Capping = :kept) -> Int {
  claim is_best_time(@sweep.build.under(capping), @machine(upgrade), result)

  @sweep.series(memory: upgrade.memory_scale, capping: capping).best_within(@machine(upgrade).cores)
}

pub fn Forecast.saving(self, upgrade: Upgrade, capping: Capping = :kept) -> Int {
  claim @finish_with(upgrade, capping: capping) + result
    == @finish_with(:as_it_is, capping: capping)

  // A machine can always leave its extra cores out, so they never cost time.
  claim if upgrade == :cores { result >= 0 }

  @finish_with(:as_it_is, capping: capping) - @finish_with(upgrade, capping: capping)
}

pub fn Forecast.is_slight(self, upgrade: Upgrade, capping: Capping = :kept) -> Bool {
  is_near(@finish_with(:as_it_is, capping: capping), @finish_with(upgrade, capping: capping))
}

pub type BetterBuy = cores | memory | either | only_both | neither

pub fn Forecast.better_buy(self, capping: Capping = :kept) -> BetterBuy {
  spec as_it_is = @finish_with(:as_it_is, capping: capping)
  spec with_cores = @finish_with(:cores, capping: capping)
  spec with_memory = @finish_with(:memory, capping: capping)

  // Nobody is told to buy something that saves no time, or less than the other would.
  claim (result == :cores) == (with_cores < min(with_memory, as_it_is))
  claim (result == :memory) == (with_memory < min(with_cores, as_it_is))
  claim (result == :either) == (with_cores == with_memory < as_it_is)

  // Nobody is told to buy both if one would help, or to buy nothing if anything would.
  claim (result == :only_both) == every upgrade: Upgrade {
    (@finish_with(upgrade, capping: capping) < as_it_is) == (upgrade == :both)
  }

  claim (result == :neither)
    == every upgrade: Upgrade { @finish_with(upgrade, capping: capping) >= as_it_is }

  (by_cores, by_memory) = (@saving(:cores, capping: capping), @saving(:memory, capping: capping))
  if by_cores <= 0 and by_memory <= 0 {
    return if @saving(:both, capping: capping) > 0 { :only_both } else { :neither }
  }

  if by_cores == by_memory { :either } else if by_cores > by_memory { :cores } else { :memory }
}
