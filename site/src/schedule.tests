import ./model
import ./samples { Sketch, Small, capped, sketched, sketched_with_caps, stages_of }

fn starts(schedule: Schedule) -> List<(Int, Int, Int)> {
  schedule.batches.map(batch => (Int(batch.stage), batch.jobs, batch.start))
}

test "jobs run in rounds, and a stage waits for the last of them" {
  schedule = Schedule(Build(stages_of([(5, 10, 1, []), (1, 7, 1, [0])]), 99), 2)
  expect starts(schedule) == [(0, 2, 0), (0, 2, 10), (0, 1, 20), (1, 1, 30)]
  expect schedule.finish == 37
}

test "memory holds large jobs back, and small ones fill the gap" {
  schedule = Schedule(Build(stages_of([(4, 10, 4, []), (3, 6, 1, [])]), 10), 8)
  expect starts(schedule) == [(0, 2, 0), (1, 2, 0), (1, 1, 6), (0, 2, 10)]
  expect schedule.finish == 20
}

test "a stage at its cap lets a less urgent one go ahead" {
  schedule = Schedule(Build(capped(stages_of([(5, 10, 1, []), (3, 6, 1, [])]), 0, 2), 99), 4)
  expect starts(schedule) == [(0, 2, 0), (1, 2, 0), (1, 1, 6), (0, 2, 10), (0, 1, 20)]
}

test "a cap doesn't make its stage more urgent" {
  schedule = Schedule(Build(capped(stages_of([(2, 5, 1, []), (1, 6, 1, [])]), 0, 1), 99), 1)
  expect starts(schedule) == [(1, 1, 0), (0, 1, 6), (0, 1, 11)]
}

test "a job may take all the memory, or none" {
  expect Schedule(Build(stages_of([(3, 10, 8, [])]), 8), 4).finish == 30
  expect Schedule(Build(stages_of([(3, 10, 0, [])]), 0), 4).finish == 10
}

expect Schedule(Build([], 8), 4).finish == 0

test "the same jobs run at each moment as in the model" (
  sketches: List<Sketch>,
  cores: Small,
  spare: Small,
) {
  build = Build(sketched_with_caps(sketches), 3 + 2 * spare)
  schedule = Schedule(build, cores)
  moments = model.play(build.stages, cores, build.memory)
  expect schedule.finish == moments.size
  for now, moment in moments {
    running = schedule.batches.filter(batch => batch.start <= now < batch.end)
    expect running.flat_map(batch => List.filled(batch.jobs, batch.stage)).sorted()
      == moment.running
  }
}

test "with room for everything, a build takes as long as its longest chain" (
  sketches: List<Sketch>,
) {
  build = Build(sketched(sketches), 1000)
  expect Schedule(build, 1000).finish == build.longest_chain(:uncapped).time
  with_caps = Build(sketched_with_caps(sketches), 1000)
  expect Schedule(with_caps, 1000).finish == with_caps.longest_chain(:capped).time
}
