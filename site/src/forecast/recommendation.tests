import ../model
import ../samples { Sketch, Small, forecast_of, sketched, sketched_with_caps, stages_of }

test "a build that ends exactly at the deadline meets it" {
  stages = stages_of([(12, 10, 1, [])])
  expect forecast_of(stages, 2, 99, 30).recommended()?.cores == 4
  expect forecast_of(stages, 2, 99, 29).recommended()?.cores == 6
  expect forecast_of(stages, 2, 99, 500).recommended()?.cores == 1
  expect forecast_of(stages, 2, 99, 9).recommended() is none
}

test "the recommendation agrees with the model" (sketches: List<Sketch>, deadline: u8) {
  forecast = forecast_of(sketched_with_caps(sketches), 4, 9, deadline)
  chosen = forecast.recommended()?.cores else return
  for cores in 1..=chosen {
    moments = model.play(forecast.sweep.build.stages, cores, 9)
    expect (moments.size <= deadline) == (cores == chosen)
  }
}

test "what a plain make would need agrees with the model" (
  sketches: List<Sketch>,
  cores: Small,
  spare: Small,
) {
  (stages, memory) = (sketched_with_caps(sketches), 3 + 2 * spare)
  needed = forecast_of(stages, 1, memory, 1).unchecked_memory(cores)
  expect needed == model.worst_memory(sketched(sketches), cores)

  // The page only says "Memory holds no job back" if the limit makes no difference.
  if needed <= memory {
    expect model.play(stages, cores, memory) == model.play(stages, cores, 1000)
  }
}

test "a missed deadline is put down to what the model says would have to change" (
  sketches: List<Sketch>,
  spare: Small,
  early_by: Small,
) {
  (stages, memory) = (sketched_with_caps(sketches), 3 + 2 * spare)
  deadline = forecast_of(stages, 1, memory, 0).floor - early_by
  cause = forecast_of(stages, 1, memory, deadline).why_late()
  if model.play(sketched(sketches), 100, 1000).size > deadline {
    expect cause == :chain
  } else if model.play(stages, 100, 1000).size > deadline {
    expect cause == :caps
  } else {
    expect cause is :memory | :likely_memory
  }
}
