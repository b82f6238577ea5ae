import ../model
import ../samples { SetAside, Sketch, Small, forecast_of, sketched, sketched_with_caps, stages_of }

fn buy(jobs: Int, cores: Int, memory: Int) -> BetterBuy {
  forecast_of(stages_of([(jobs, 10, 1, [])]), cores, memory, 1).better_buy()
}

test "the better buy is the one that saves more" {
  expect buy(24, 4, 99) == :cores
  expect buy(24, 8, 4) == :memory
  expect buy(24, 4, 4) == :only_both
  expect buy(4, 4, 4) == :neither

  // Cores halve the time of A, and memory halves that of B.
  expect forecast_of(stages_of([(4, 10, 0, []), (2, 10, 4, [0])]), 2, 4, 1).better_buy() == :either
}

test "each machine's best time agrees with the model, with its caps and with none" (
  sketches: List<Sketch>,
  cores: Small,
  set_aside: SetAside,
) {
  (stages, whole) = (sketched_with_caps(sketches), 5 + set_aside)
  forecast = forecast_of(stages, cores, whole, 1, set_aside: set_aside)
  for (upgrade, most, memory) in [
    (Upgrade.as_it_is, Int(cores), whole),
    (Upgrade.cores, 2 * cores, whole),
    (Upgrade.memory, Int(cores), 2 * whole),
    (Upgrade.both, 2 * cores, 2 * whole),
  ] {
    times = List.filled_by(most, at => Int(model.play(stages, at + 1, memory - set_aside).size))
    expect times.min() == forecast.finish_with(upgrade)
    uncapped = List.filled_by(
      most,
      at => Int(model.play(sketched(sketches), at + 1, memory - set_aside).size),
    )
    expect uncapped.min() == forecast.finish_with(upgrade, capping: :emptied)
  }
}
