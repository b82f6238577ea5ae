import ./samples { stages_of }

// B waits for A, C for B, and D for A and C.
fn four_stages() -> Plan {
  stages = stages_of([(1, 1, 1, []), (1, 1, 1, [0]), (1, 1, 1, [1]), (1, 1, 1, [0, 2])])
  Plan { stages, cores: 4, memory: 8, deadline_minutes: 10 }
}

// Each stage's name, followed by the names of those that it waits for.
fn outline(plan: Plan) -> List<Text> {
  plan.stages.map(
    stage => "{stage.name}<{stage.waits_for.map(at => plan.stages[at].name).join("")}"
  )
}

test "removing a stage keeps the order of those around it" {
  var plan = four_stages()
  plan.apply(:remove_stage(1))
  expect outline(plan) == ["A<", "C<A", "D<AC"]
  plan.apply(:remove_stage(2))
  expect outline(plan) == ["A<", "D<A"]
}

test "removing one stage of a circle doesn't leave the other waiting for itself" {
  var plan = four_stages()
  plan.apply(:stage(0, :waits([1])))
  plan.apply(:remove_stage(1))
  expect outline(plan) == ["A<", "C<A", "D<AC"]
}

test "changes find a stage by its id, and skip one that has gone" {
  var plan = four_stages()
  plan.apply(:remove_stage(0))
  plan.apply(:remove_stage(0))
  plan.apply(:stage(0, :name("Gone")))
  plan.apply(:stage(1, :waits([0, 3])))
  plan.apply(:stage(3, :waits([])))
  expect outline(plan) == ["B<D", "C<B", "D<"]
}

test "a new stage gets a free id and a name of its own, up to the limit" {
  var plan = four_stages()
  plan.apply(:add_stage)
  plan.apply(:remove_stage(1))
  plan.apply(:add_stage)
  expect outline(plan)[3..] == ["Stage 5<D", "Stage 6<Stage 5"]
  expect plan.stages[4].id == 1
  for _ in 0..20 { plan.apply(:add_stage) }
  expect plan.stages.size == 12
}

test "a plan reads back after any changes" (changes: List<Change>) {
  var plan = four_stages()
  for change in changes { plan.apply(change) }
  expect json.try_decode<Plan>(json.encode(plan)) == plan
}

test "a damaged plan isn't read" {
  (good, bad) = each(("[0,2]", "[0,4]"), (`"id":3`, `"id":2`), (`"cores":4`, `"cores":0`))
  expect json.try_decode<Plan>(json.encode(four_stages()).replace(good, bad)) is none
}
