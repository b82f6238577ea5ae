import ./samples { stages_of }

fn three_cores() -> Timeline {
  Timeline(Build(stages_of([(3, 10, 4, []), (1, 5, 1, [0])]), 10), 3)
}

test "each job and each gap gets a box" {
  timeline = three_cores()
  expect timeline.path(:stage(0))
    == "M0.00 0H40.00v1H0.00zM40.00 0H80.00v1H40.00zM0.00 1H40.00v1H0.00z"
  expect timeline.path(:stage(1)) == "M80.00 0H100.00v1H80.00z"
  expect timeline.path(:idle(:memory)) == "M0.00 2H40.00v1H0.00z"
}

test "jobs that are too short to see share a box" {
  timeline = Timeline(Build(stages_of([(151, 1, 0, [])]), 0), 1)
  expect timeline.path(:stage(0)) == "M0.00 0H100.00v1H0.00z"
  expect timeline.memory_path() == "M0 100H100V100z"
}

test "the memory in use steps down as jobs end" {
  expect three_cores().memory_path() == "M0 100H0.00V20.00H40.00V60.00H80.00V90.00H100V100z"
  expect three_cores().peak_memory() == 8
}

test "a point is traced to its core and its time, even on the far edges" {
  spot = three_cores().spot(0.5, 0.5) else panic("there's no spot")
  expect (spot.time, spot.core, spot.activity, spot.period.memory) == (12, 2, :idle(:waiting), 4)
  expect three_cores().spot(1.0, 1.0)?.activity == :idle(:no_jobs)
}

test "steps go by the moments when something changes, and stop at the edges" {
  timeline = three_cores()
  var spot = timeline.spot(0.5, 0.5) else panic("there's no spot")
  for (step, time, core) in [
    (Step.earlier, 10, 2),
    (Step.earlier, 0, 2),
    (Step.earlier, 0, 2),
    (Step.much_earlier, 0, 2),
    (Step.much_later, 2, 2),
    (Step.later, 10, 2),
    (Step.later, 20, 2),
    (Step.later, 20, 2),
    (Step.down, 20, 3),
    (Step.down, 20, 3),
    (Step.last, 24, 3),
    (Step.much_later, 24, 3),
    (Step.much_earlier, 22, 3),
    (Step.up, 22, 2),
    (Step.up, 22, 1),
    (Step.up, 22, 1),
    (Step.first, 0, 1),
  ] {
    (across, down) = timeline.point_after(spot, step)
    spot = timeline.spot(across, down) else panic("there's no spot")
    expect (spot.time, spot.core) == (time, core)
  }
}
