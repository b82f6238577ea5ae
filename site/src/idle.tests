import ./build { Build }
import ./model
import ./samples { Sketch, Small, capped, sketched, sketched_with_caps, stages_of }

test "each idle core is blamed on one cause" {
  // Only two of A's three jobs fit at once, so memory keeps just one of the four cores idle.
  found = periods(Schedule(Build(stages_of([(3, 10, 4, []), (1, 5, 1, [0])]), 8), 4))
  expect found == [
    Period { start: 0, end: 10, busy: 2, memory: 8, idle: Idle { memory: 1, waiting: 1 } },
    Period { start: 10, end: 20, busy: 1, memory: 4, idle: Idle { waiting: 3 } },
    Period { start: 20, end: 25, busy: 1, memory: 1, idle: Idle { no_jobs: 3 } },
  ]
  expect idle_time(found) == Idle { memory: 10, waiting: 40, no_jobs: 15 }
}

test "memory is blamed for the jobs that a cap would let start, and the cap for the others" {
  found = periods(Schedule(Build(capped(stages_of([(6, 10, 10, [])]), 0, 3), 20), 8))
  expect found.map(period => period.idle) == [
    Idle { memory: 1, cap: 3, no_jobs: 2 },
    Idle { memory: 1, cap: 1, no_jobs: 4 },
    Idle { no_jobs: 6 },
  ]
  expect idle_time(found) == Idle { memory: 20, cap: 40, no_jobs: 120 }
}

test "the periods agree with the model" (sketches: List<Sketch>, cores: Small, spare: Small) {
  build = Build(sketched_with_caps(sketches), 3 + 2 * spare)
  found = periods(Schedule(build, cores))
  moments = model.play(build.stages, cores, build.memory)
  expect found.sum(period => period.end - period.start) == moments.size
  for now, moment in moments {
    period = found.first_where(it => it.start <= now < it.end) else panic("a moment is missing")
    var idle = Idle {}
    for core in 0..cores - moment.running.size {
      if core < moment.held_back {
        idle.memory += 1
      } else if core < moment.held_back + moment.capped {
        idle.cap += 1
      } else if moment.blocked > 0 {
        idle.waiting += 1
      } else {
        idle.no_jobs += 1
      }
    }

    expect period.idle == idle and period.busy == moment.running.size
    expect period.memory == moment.running.sum(at => Int(build.stages[at].memory))
  }
}

test "work and idle time fill the cores exactly" (sketches: List<Sketch>, cores: Small) {
  schedule = Schedule(Build(sketched_with_caps(sketches), 7), cores)
  work = schedule.build.stages.sum(stage => stage.jobs * stage.time)
  expect work + idle_time(periods(schedule)).total() == cores * schedule.finish
}

test "ample memory is never blamed" (sketches: List<Sketch>, cores: Small) {
  expect idle_time(periods(Schedule(Build(sketched_with_caps(sketches), 5 * cores), cores))).memory
    == 0
}

test "caps are never blamed if there are none" (sketches: List<Sketch>, cores: Small) {
  expect idle_time(periods(Schedule(Build(sketched(sketches), 5), cores))).cap == 0
}
