import ./samples { stages_of }

// B waits for A, C for B, and D for A and C.
fn four_stages() -> Plan {
  stages = stages_of([(1, 1, 1, []), (1, 1, 1, [0]), (1, 1, 1, [1]), (1, 1, 1, [0, 2])])
  Plan { stages, cores: 4, memory: 8, deadline_minutes: 10 }
}

// Each stage's name, followed by the names of those that it waits for.
fn outline(plan: Plan) -> List<Text> {
  plan.stages.map(
    stage => "{stage.name}<{stage.waits_for.map(at => plan.stages[at].name).join("")}"
  )
}

test "removing a stage keeps the order of those around it" {
  var plan = four_stages()
  plan.apply(:remove_stage(1))
  expect outline(plan) == ["A<", "C<A", "D<AC"]
  plan.apply(:remove_stage(2))
  expect outline(plan) == ["A<", "D<A"]
}

test "removing one stage of a circle doesn't leave the other waiting for itself" {
  var plan = four_stages()
  plan.apply(:stage(0, :waits([1])))
  plan.apply(:remove_stage(1))
  expect outline(plan) == ["A<", "C<A", "D<AC"]
}

test "changes find a stage by its id, and skip one that has gone" {
  var plan = four_stages()
  plan.apply(:remove_stage(0))
  plan.apply(:remove_stage(0))
  plan.apply(:stage(0, :name("Gone")))
  plan.apply(:stage(1, :waits([0, 3])))
  plan.apply(:stage(3, :waits([])))
  expect outline(plan) == ["B<D", "C<B", "D<"]
}

test "a new stage gets a free id and a name of its own, up to the limit" {
  var plan = four_stages()
  plan.apply(:add_stage)
  plan.apply(:remove_stage(1))
  plan.apply(:add_stage)
  expect outline(plan)[3..] == ["Stage 5<D", "Stage 6<Stage 5"]
  expect plan.stages[4].id == 1
  for _ in 0..20 { plan.apply(:add_stage) }
  expect plan.stages.size == 12
}

test "new caps are added or lowered together, and never raise one" {
  var plan = four_stages()
  for id in [1, 2] { plan.apply(:stage(id, :cap(3))) }
  plan.apply(:lower_caps([(0, 5), (1, 2), (2, 4), (9, 1)].map(((id, cap)) => NewCap { id, cap })))
  expect plan.stages.map(stage => stage.cap) == [5, 2, 3, none]
}

test "a plan reads back after any changes" (changes: List<Change>) {
  var plan = four_stages()
  for change in changes { plan.apply(change) }
  expect json.try_decode<Plan>(json.encode(plan)) == plan
}

test "a damaged plan isn't read" {
  (good, bad) = each(("[0,2]", "[0,4]"), (`"id":3`, `"id":2`), (`"cores":4`, `"cores":0`))
  expect json.try_decode<Plan>(json.encode(four_stages()).replace(good, bad)) is none
}

// This is what the page wrote before names had to differ.
const earlier_save =
  `{"stages":[{"id":3,"name":"A","jobs":2,"time":50,"memory":70,"waits_for":[1]},`
    + `{"id":0,"name":"B","jobs":1,"time":5,"memory":900,"waits_for":[]}],`
    + `"cores":4,"memory":800,"deadline_minutes":10}`

test "an earlier save is read as it was, and written back the same" {
  plan = json.decode<Plan>(earlier_save)
  expect plan.cores == 4 and plan.memory == 800 and plan.deadline_minutes == 10
  expect plan.stages[0] == Stage { id: 3, name: "A", jobs: 2, time: 50, memory: 70, waits_for: [1] }
  expect json.encode(plan) == earlier_save
}

test "an earlier save has no caps, and one with a cap out of range isn't read" {
  expect json.decode<Plan>(earlier_save).stages.all(stage => stage.cap is none)
  (written, cap) =
    each(("1", some(1)), ("50000", some(50_000)), ("0", none), ("50001", none), ("2.5", none))
  text = earlier_save.replace("[1]", "[1],\"cap\":{written}")
  expect json.try_decode<Plan>(text).map(plan => Int(plan.stages[0].cap else 0)) == cap
}

test "an earlier save sets nothing aside, and an amount out of range isn't read" {
  expect json.decode<Plan>(earlier_save).set_aside == 0
  (written, amount) = each(
    ("250", some(250)),
    ("10000000", some(10_000_000)),
    ("-1", none),
    ("10000001", none),
    ("2.5", none),
  )
  text = earlier_save.replace(`"cores"`, "\"set_aside\":{written},\"cores\"")
  expect json.try_decode<Plan>(text).map(plan => Int(plan.set_aside)) == amount
}

test "an earlier save with a repeated name loses nothing else" {
  plan = json.decode<Plan>(earlier_save.replace(`"B"`, `"A"`))
  expect json.encode(plan) == earlier_save.replace(`"B"`, `"A 2"`)
}

fn mended(names: [Str]) -> List<Text> {
  stages =
    List.filled_by(names.size, at => Stage { id: at, name: names[at], jobs: 1, time: 1, memory: 1 })
  with_distinct_names(stages).map(stage => Text(stage.name))
}

test "a repeated name gets the first number that no other stage has" {
  expect mended(["A", "A", "A 2", "A"]) == ["A", "A 3", "A 2", "A 4"]
  expect mended(["é".repeat(40), "é".repeat(40)])[1] == "é".repeat(38) + " 2"
  expect mended(["Link", "link", "Línk", "Li nk"]) == ["Link", "link", "Línk", "Li nk"]
}

test "a stage can't take a name that looks like another's" {
  var plan = four_stages()
  plan.apply(:stage(0, :name("Café au lait")))
  alike = each(
    "Café au lait",
    "Café  au lait",
    "Café\u{a0}au lait ",
    "Cafe\u{301} au lait",
    "Ca\u{200b}fé au lait",
  )
  plan.apply(:stage(1, :name(alike)))
  expect plan.stages[1].name == "B"
  plan.apply(:stage(0, :name(alike)))
  expect plan.stages[0].name == alike
}
