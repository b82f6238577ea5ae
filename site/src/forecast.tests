import ./model
import ./samples { SetAside, Sketch, Small, forecast_of, sketched, sketched_with_caps, stages_of }

expect counts_to_try(1) == 64 and counts_to_try(32) == 64 and counts_to_try(33) == 128

test "a build that ends exactly at the deadline meets it" {
  stages = stages_of([(12, 10, 1, [])])
  expect forecast_of(stages, 2, 99, 30).recommended()?.cores == 4
  expect forecast_of(stages, 2, 99, 29).recommended()?.cores == 6
  expect forecast_of(stages, 2, 99, 500).recommended()?.cores == 1
  expect forecast_of(stages, 2, 99, 9).recommended() is none
}

test "the recommendation agrees with the model" (sketches: List<Sketch>, deadline: u8) {
  forecast = forecast_of(sketched_with_caps(sketches), 4, 9, deadline)
  chosen = forecast.recommended()?.cores else return
  for cores in 1..=chosen {
    moments = model.play(forecast.build.stages, cores, 9)
    expect (moments.size <= deadline) == (cores == chosen)
  }
}

test "cores stop helping where memory runs out" {
  forecast = forecast_of(stages_of([(40, 10, 2, [])]), 8, 10, 1)
  expect forecast.knee()?.cores == 5 and forecast.floor == 80 and forecast.limit() == :memory
}

test "cores stop helping where the chain takes nearly all the time" {
  // Five cores take 420, which is just 5% more than the chain.
  forecast = forecast_of(stages_of([(15, 10, 1, []), (1, 390, 1, [0])]), 8, 99, 1)
  expect forecast.knee()?.cores == 5 and forecast.floor == 400 and forecast.limit() == :chain
}

test "memory shares the blame until it more than doubles the chain's time" {
  expect forecast_of(stages_of([(10, 10, 2, [])]), 8, 10, 1).limit() == :both
  expect forecast_of(stages_of([(11, 10, 2, [])]), 8, 10, 1).limit() == :memory
}

test "cores may still help at the last count tried" {
  expect forecast_of(stages_of([(1000, 10, 0, [])]), 8, 1, 1).knee() is none
}

fn buy(jobs: Int, cores: Int, memory: Int) -> BetterBuy {
  forecast_of(stages_of([(jobs, 10, 1, [])]), cores, memory, 1).better_buy()
}

test "the better buy is the one that saves more" {
  expect buy(24, 4, 99) == :cores
  expect buy(24, 8, 4) == :memory
  expect buy(24, 4, 4) == :only_both
  expect buy(4, 4, 4) == :neither

  // Cores halve the time of A, and memory halves that of B.
  expect forecast_of(stages_of([(4, 10, 0, []), (2, 10, 4, [0])]), 2, 4, 1).better_buy() == :either
}

test "each machine's best time agrees with the model, with its caps and with none" (
  sketches: List<Sketch>,
  cores: Small,
  set_aside: SetAside,
) {
  (stages, whole) = (sketched_with_caps(sketches), 5 + set_aside)
  forecast = forecast_of(stages, cores, whole, 1, set_aside: set_aside)
  for (upgrade, most, memory) in [
    (Upgrade.as_it_is, Int(cores), whole),
    (Upgrade.cores, 2 * cores, whole),
    (Upgrade.memory, Int(cores), 2 * whole),
    (Upgrade.both, 2 * cores, 2 * whole),
  ] {
    times = List.filled_by(most, at => Int(model.play(stages, at + 1, memory - set_aside).size))
    expect times.min() == forecast.finish_with(upgrade)
    uncapped = List.filled_by(
      most,
      at => Int(model.play(sketched(sketches), at + 1, memory - set_aside).size),
    )
    expect uncapped.min() == forecast.finish_with(upgrade, pace: :uncapped)
  }
}

test "a count that's too slow can lie beyond one that's quick enough" {
  // A third core lets two of C's jobs take the memory that B is about to need.
  stages = stages_of([(1, 1, 1, []), (1, 5, 3, [0]), (3, 2, 1, [])])
  forecast = forecast_of(stages, 3, 4, 6)
  expect forecast.trials[..4].map(trial => trial.finish) == [12, 6, 7, 7]
  expect forecast.recommended()?.cores == 2
  expect forecast.fastest_within(3).cores == 2 and forecast.floor == 6

  // The machine can get that time by leaving a core out, so no upgrade takes the credit for it.
  expect forecast.finish_with(:as_it_is) == 6 and forecast.better_buy() == :neither
}

test "what a plain make would need agrees with the model" (
  sketches: List<Sketch>,
  cores: Small,
  spare: Small,
) {
  (stages, memory) = (sketched_with_caps(sketches), 3 + 2 * spare)
  needed = forecast_of(stages, 1, memory, 1).unchecked_memory(cores)
  expect needed == model.worst_memory(sketched(sketches), cores)

  // The page only says "Memory holds no job back" if the limit makes no difference.
  if needed <= memory {
    expect model.play(stages, cores, memory) == model.play(stages, cores, 1000)
  }
}

test "the limit is only put on memory if more of it would help" (
  sketches: List<Sketch>,
  spare: Small,
) {
  stages = sketched_with_caps(sketches)
  tight = forecast_of(stages, 1, 3 + 2 * spare, 1)
  ample = forecast_of(stages, 1, 1000, 1)
  expect ample.limit() == :chain and ample.floor == tight.capped_chain.time
  expect (tight.limit() == :chain) == (tight.floor * 100 <= ample.floor * 105)
}

test "a missed deadline is put down to what the model says would have to change" (
  sketches: List<Sketch>,
  spare: Small,
  early_by: Small,
) {
  (stages, memory) = (sketched_with_caps(sketches), 3 + 2 * spare)
  deadline = forecast_of(stages, 1, memory, 0).floor - early_by
  cause = forecast_of(stages, 1, memory, deadline).why_late()
  if model.play(sketched(sketches), 100, 1000).size > deadline {
    expect cause == :chain
  } else if model.play(stages, 100, 1000).size > deadline {
    expect cause == :caps
  } else {
    expect cause is :memory | :likely_memory
  }
}

test "the cores' time is shared out by the memory that's left" {
  forecast = forecast_of(stages_of([(24, 10, 2, [])]), 8, 16, 30, set_aside: 4)
  expect forecast.recommended() is none and forecast.why_late() == :memory

  // That leaves 240 of the 320 for work.
  expect forecast.trials[7].finish == 40
  expect forecast.trials[7].idle == idle.Idle { memory: 60, no_jobs: 20 }
}
