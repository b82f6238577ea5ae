import ./build { Build }
import ./model
import ./samples { Sketch, Small, capped, sketched_with_caps, stages_of }

fn chosen(stages: [Stage], count: Int, memory: Int) -> Caps? {
  choose(Demand(Build(stages, memory)), count, memory)
}

test "a cap is only added or lowered where it's needed" {
  stages = stages_of([(160, 1, 1, []), (6, 10, 12, [0])])
  expect chosen(stages, 2, 32) == Caps { of_stages: [none, none], memory: 24 }
  expect chosen(stages, 8, 32) == Caps { of_stages: [none, 2], memory: 24 }
  expect chosen(capped(stages, 1, 4), 8, 32) == Caps { of_stages: [none, 2], memory: 24 }
  expect chosen(capped(stages, 1, 1), 8, 32) == Caps { of_stages: [none, 1], memory: 12 }
  expect chosen(capped(stages, 0, 99), 8, 72) == Caps { of_stages: [99, none], memory: 72 }
}

test "stages that overlap share the memory by how long they'd take" {
  stages = stages_of([(4800, 35, 110, []), (40, 400, 500, []), (90, 600, 1100, [0, 1])])
  expect chosen(stages, 14, 6400) == Caps { of_stages: [none, 12, 5], memory: 6220 }
  expect chosen(stages, 32, 6400) == Caps { of_stages: [none, 7, 5], memory: 6250 }
  twins = stages_of([(60, 1, 1, []), (60, 1, 1, [])])
  expect chosen(twins, 9, 5) == Caps { of_stages: [3, 2], memory: 5 }
}

test "no caps help two jobs that don't fit side by side" {
  stages = stages_of([(1, 10, 20, []), (1, 10, 20, [])])
  expect chosen(stages, 1, 32)?.memory == 20 and chosen(stages, 2, 32) is none
}

test "the caps agree with the model" (sketches: List<Sketch>, count: Small, spare: Small) {
  (stages, memory) = (sketched_with_caps(sketches), 2 + 3 * spare)
  expected = model.safely_capped(stages, 2 * count, memory).map(all => Caps {
    of_stages: all.map(stage => stage.cap),
    memory: model.worst_memory(all, 2 * count),
  })

  expect chosen(stages, 2 * count, memory) == expected
}

test "no cap that's suggested could be one higher" (
  sketches: List<Sketch>,
  count: Small,
  spare: Small,
) {
  (stages, memory) = (sketched_with_caps(sketches), 2 + 3 * spare)
  caps = (chosen(stages, 2 * count, memory) else return).of_stages
  safe = List.filled_by(stages.size, at => Stage { ..stages[at], cap: caps[at] })
  for at, cap in caps {
    if cap == stages[at].cap { continue }
    higher = capped(safe, at, (cap else panic("a cap was removed")) + 1)
    expect model.worst_memory(higher, 2 * count) > memory
  }
}
