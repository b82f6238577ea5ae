import ./model
import ./samples { Sketch, capped, sketched, sketched_with_caps, stages_of }

test "every stage that's too large is named, and one that just fits isn't" {
  stages = stages_of([(1, 1, 9, []), (1, 1, 8, []), (1, 1, 20, [0])])
  expect Build(stages, 8) fails :too_large([0, 2])
  expect Build(stages, 20).order.size == 3
}

test "a circle is named without the stages that only wait for it" {
  stages = stages_of([(1, 1, 1, [2]), (1, 1, 1, []), (1, 1, 1, [1, 3]), (1, 1, 1, [2])])
  expect Build(stages, 8) fails :circle([2, 3])
  expect Build(stages_of([(1, 1, 1, [0])]), 8) fails :circle([0])
}

test "the stage with the longest chain ahead of it is the most urgent" {
  build = Build(stages_of([(1, 5, 1, []), (9, 2, 1, []), (1, 4, 1, [1]), (1, 5, 1, [])]), 8)
  expect build.order == [1, 0, 3, 2]
  expect build.longest_chain(:uncapped) == Chain { positions: [1, 2], time: 6 }
}

test "a cap's rounds can make another chain the longest" {
  build = Build(capped(stages_of([(1, 9, 1, []), (7, 2, 1, []), (1, 4, 1, [1])]), 1, 3), 8)
  expect build.longest_chain(:uncapped) == Chain { positions: [0], time: 9 }
  expect build.longest_chain(:capped) == Chain { positions: [1, 2], time: 10 }
}

test "a build with no stages has an empty chain" {
  expect Build([], 0).longest_chain(:uncapped) == Chain { positions: [], time: 0 }
}

test "stages that fit and have no circle are accepted" (sketches: List<Sketch>) {
  stages = sketched(sketches)
  expect Build(stages, 5).order.size == stages.size
}

test "the order and the longest chain agree with the model" (sketches: List<Sketch>) {
  stages = sketched_with_caps(sketches)
  build = Build(stages, 5)
  expect build.order == model.by_urgency(stages)
  first = build.order.first() else return
  expect build.longest_chain(:uncapped).time == model.time_ahead(stages, first)
}

test "a tie goes to the stage that's listed first, even if it waits for a later one" {
  stages = stages_of([(1, 3, 1, [3]), (9, 3, 2, []), (1, 3, 1, []), (1, 1, 1, [])])
  expect Build(stages, 8).order == [3, 0, 1, 2]
}
