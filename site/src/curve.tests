import ./idle { Idle }
import ./samples { forecast_of, stages_of }

const trials: List<Trial> = [
  Trial { cores: 1, finish: 80, idle: Idle {} },
  Trial { cores: 2, finish: 70, idle: Idle { memory: 30, waiting: 20, no_jobs: 10 } },
]

test "the layers stack up to the curve" {
  expect work_layer(trials, 100) == "50.00,20.00 100.00,60.00 100.00,100.00 50.00,100.00"
  expect idle_layer(trials, 100, :memory) == "50.00,20.00 100.00,45.00 100.00,60.00 50.00,20.00"
  expect idle_layer(trials, 100, :waiting) == "50.00,20.00 100.00,35.00 100.00,45.00 50.00,20.00"
  expect idle_layer(trials, 100, :no_jobs) == "50.00,20.00 100.00,30.00 100.00,35.00 50.00,20.00"
  expect finish_line(trials, 100) == "50.00,20.00 100.00,30.00"
  expect roomy_line(trials, [80, 50], 100) == "50.00,20.00 100.00,50.00"
}

test "time that's held by a cap lies between memory and waiting" {
  held = [trials[0], Trial { ..trials[1], idle: Idle { memory: 30, cap: 20, waiting: 10 } }]
  expect idle_layer(held, 100, :cap) == "50.00,20.00 100.00,35.00 100.00,45.00 50.00,20.00"
  expect idle_layer(held, 100, :waiting) == "50.00,20.00 100.00,30.00 100.00,35.00 50.00,20.00"
}

test "shares add up to 100, and a tiny one isn't shown as nothing" {
  expect shares(trials[1]) == ["57%", "22%", "0%", "14%", "7%"]
  nearly_full = Trial { cores: 1, finish: 1000, idle: Idle { waiting: 1 } }
  expect shares(nearly_full) == ["100%", "0%", "0%", "<1%", "0%"]
}

test "the chart has room for the machine and the deadline, unless that's far off" {
  stages = stages_of([(64, 100, 0, [])])
  expect ceiling(forecast_of(stages, 8, 1, 100)) == 1200
  expect ceiling(forecast_of(stages, 32, 1, 2000)) == 3000
  expect ceiling(forecast_of(stages, 32, 1, 900_000)) == 9000
}

expect count_at(0.26, 64) == 17 and count_at(-1.0, 64) == 1 and count_at(2.0, 64) == 64
