import ./build { Build }
import ./idle { periods }
import ./model
import ./samples { Sketch, Small, sketched_with_caps, stages_of }

test "jobs take the first free core, and each gap has its cause" {
  schedule = Schedule(Build(stages_of([(3, 10, 4, []), (1, 5, 1, [0])]), 8), 3)
  lanes = lay_out(schedule, periods(schedule))
  expect lanes.map(lane => lane.strips.map(strip => (strip.end, strip.activity))) == [
    [(20, :stage(0)), (25, :stage(1))],
    [(10, :stage(0)), (20, :idle(:waiting)), (25, :idle(:no_jobs))],
    [(10, :idle(:memory)), (20, :idle(:waiting)), (25, :idle(:no_jobs))],
  ]
}

test "the cores run just the model's jobs, each whole on one core" (
  sketches: List<Sketch>,
  cores: Small,
  spare: Small,
) {
  build = Build(sketched_with_caps(sketches), 3 + 2 * spare)
  schedule = Schedule(build, cores)
  lanes = lay_out(schedule, periods(schedule))
  for now, moment in model.play(build.stages, cores, build.memory) {
    var running = List<Size>(), short_of_memory = 0, held_by_caps = 0
    for lane in lanes {
      strip = lane.strip_at(now) else panic("a lane has a gap")
      if strip.activity == :idle(:memory) { short_of_memory += 1 }
      if strip.activity == :idle(:cap) { held_by_caps += 1 }
      :stage(at) = strip.activity else continue
      expect (strip.end - strip.start) % build.stages[at].time == 0
      running.push(at)
    }

    expect running.sorted() == moment.running
    expect short_of_memory == min(moment.held_back, cores - running.size)
    expect held_by_caps == min(moment.capped, cores - running.size - short_of_memory)
  }
}
