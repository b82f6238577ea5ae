import ./model
import ./samples { Sketch, Small, sketched_with_caps, stages_of }

test "the worst case within limits agrees with the model" (sketches: List<Sketch>, count: Small) {
  stages = sketched_with_caps(sketches)
  limits = stages.map(stage => Int(min(stage.jobs, stage.cap else stage.jobs)))
  expect Demand(Build(stages, 5)).within(limits, 2 * count) == model.worst_memory(stages, 2 * count)
}

test "only the widest groups are kept" {
  apart = stages_of(List.filled(12, (1, 1, 1, List<Size>())))
  expect Demand(Build(apart, 1)).groups.size == 1

  // Four chains of three stages each.
  var in_chains = apart
  for at in 4..12 { in_chains[at].waits_for = [at - 4] }
  expect Demand(Build(in_chains, 1)).groups.size == 81
}
