import ../samples { Sketch, Small, forecast_of, sketched_with_caps, stages_of }

test "cores stop helping where memory runs out" {
  forecast = forecast_of(stages_of([(40, 10, 2, [])]), 8, 10, 1)
  expect forecast.knee()?.cores == 5 and forecast.floor == 80 and forecast.limit() == :memory
}

test "cores stop helping where the chain takes nearly all the time" {
  // Five cores take 420, which is just 5% more than the chain.
  forecast = forecast_of(stages_of([(15, 10, 1, []), (1, 390, 1, [0])]), 8, 99, 1)
  expect forecast.knee()?.cores == 5 and forecast.floor == 400 and forecast.limit() == :chain
}

test "memory shares the blame until it more than doubles the chain's time" {
  expect forecast_of(stages_of([(10, 10, 2, [])]), 8, 10, 1).limit() == :memory_and_chain
  expect forecast_of(stages_of([(11, 10, 2, [])]), 8, 10, 1).limit() == :memory
}

test "cores may still help at the last count tried" {
  expect forecast_of(stages_of([(1000, 10, 0, [])]), 8, 1, 1).knee() is none
}

fn blames_memory(forecast: Forecast) -> Bool {
  forecast.limit() is :memory | :memory_and_caps | :memory_and_chain
}

test "the limit is only put on memory if more of it would help" (
  sketches: List<Sketch>,
  spare: Small,
) {
  stages = sketched_with_caps(sketches)
  tight = forecast_of(stages, 1, 3 + 2 * spare, 1)
  ample = forecast_of(stages, 1, 1000, 1)
  expect not blames_memory(ample) and ample.floor == tight.capped_chain.time
  expect blames_memory(tight) == (tight.floor * 100 > ample.floor * 105)
}
