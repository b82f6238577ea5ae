// Each stage's name, followed by the names of those that it waits for.
fn outline(plan: Plan) -> List<Text> {
  plan.stages.map(
    stage => "{stage.name}<{stage.waits_for.map(at => plan.stages[at].name).join("")}"
  )
}

test "removing a stage keeps the order of those around it" {
  var plan = four_stages()
  plan.apply(:remove_stage(1))
  expect outline(plan) == ["A<", "C<A", "D<AC"]
  plan.apply(:remove_stage(2))
  expect outline(plan) == ["A<", "D<A"]
}

test "removing one stage of a circle doesn't leave the other waiting for itself" {
  var plan = four_stages()
  plan.apply(:stage(0, :waits([1])))
  plan.apply(:remove_stage(1))
  expect outline(plan) == ["A<", "C<A", "D<AC"]
}

test "changes find a stage by its id, and skip one that has gone" {
  var plan = four_stages()
  plan.apply(:remove_stage(0))
  plan.apply(:remove_stage(0))
  plan.apply(:stage(0, :name("Gone")))
  plan.apply(:stage(1, :waits([0, 3])))
  plan.apply(:stage(3, :waits([])))
  expect outline(plan) == ["B<D", "C<B", "D<"]
}

test "a new stage gets a free id and a name of its own, up to the limit" {
  var plan = four_stages()
  plan.apply(:add_stage)
  plan.apply(:remove_stage(1))
  plan.apply(:add_stage)
  expect outline(plan)[3..] == ["Stage 5<D", "Stage 6<Stage 5"]
  expect plan.stages[4].id == 1
  for _ in 0..20 { plan.apply(:add_stage) }
  expect plan.stages.size == 12
}

test "new caps are added or lowered together, and never raise one" {
  var plan = four_stages()
  for id in [1, 2] { plan.apply(:stage(id, :cap(3))) }
  plan.apply(:lower_caps([(0, 5), (1, 2), (2, 4), (9, 1)].map(((id, cap)) => NewCap { id, cap })))
  expect plan.stages.map(stage => stage.cap) == [5, 2, 3, none]
}
