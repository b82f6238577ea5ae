import ./samples { forecast_of, stages_of }

expect counts_to_try(1) == 64 and counts_to_try(32) == 64 and counts_to_try(33) == 128

test "a count that's too slow can lie beyond one that's quick enough" {
  // A third core lets two of C's jobs take the memory that B is about to need.
  stages = stages_of([(1, 1, 1, []), (1, 5, 3, [0]), (3, 2, 1, [])])
  forecast = forecast_of(stages, 3, 4, 6)
  expect forecast.sweep.series().finishes[..4] == [12, 6, 7, 7]
  expect forecast.recommended()?.cores == 2
  expect forecast.fastest_within(3).cores == 2 and forecast.floor == 6

  // The machine can get that time by leaving a core out, so no upgrade takes the credit for it.
  expect forecast.finish_with(:as_it_is) == 6 and forecast.better_buy() == :neither
}

test "the cores' time is shared out by the memory that's left" {
  forecast = forecast_of(stages_of([(24, 10, 2, [])]), 8, 16, 30, set_aside: 4)
  expect forecast.recommended() is none and forecast.why_late() == :memory

  // That leaves 240 of the 320 for work.
  expect forecast.sweep.trial(8).finish == 40
  expect forecast.sweep.trial(8).idle == idle.Idle { memory: 60, no_jobs: 20 }
}
