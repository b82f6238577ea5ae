test "a plan reads back after any changes" (changes: List<Change>) {
  var plan = four_stages()
  for change in changes { plan.apply(change) }
  expect json.try_decode<Plan>(json.encode(plan)) == plan
}

test "a damaged plan isn't read" {
  (good, bad) = each(("[0,2]", "[0,4]"), (`"id":3`, `"id":2`), (`"cores":4`, `"cores":0`))
  expect json.try_decode<Plan>(json.encode(four_stages()).replace(good, bad)) is none
}

// This is what the page wrote before names had to differ.
const earlier_save =
  `{"stages":[{"id":3,"name":"A","jobs":2,"time":50,"memory":70,"waits_for":[1]},`
    + `{"id":0,"name":"B","jobs":1,"time":5,"memory":900,"waits_for":[]}],`
    + `"cores":4,"memory":800,"deadline_minutes":10}`

test "an earlier save is read as it was, and written back the same" {
  plan = json.decode<Plan>(earlier_save)
  expect plan.cores == 4 and plan.memory == 800 and plan.deadline_minutes == 10
  expect plan.stages[0] == Stage { id: 3, name: "A", jobs: 2, time: 50, memory: 70, waits_for: [1] }
  expect json.encode(plan) == earlier_save
}

test "an earlier save has no caps, and one with a cap out of range isn't read" {
  expect json.decode<Plan>(earlier_save).stages.all(stage => stage.cap is none)
  (written, cap) =
    each(("1", some(1)), ("50000", some(50_000)), ("0", none), ("50001", none), ("2.5", none))
  text = earlier_save.replace("[1]", "[1],\"cap\":{written}")
  expect json.try_decode<Plan>(text).map(plan => Int(plan.stages[0].cap else 0)) == cap
}

test "an earlier save sets nothing aside, and an amount out of range isn't read" {
  expect json.decode<Plan>(earlier_save).set_aside == 0
  (written, amount) = each(
    ("250", some(250)),
    ("10000000", some(10_000_000)),
    ("-1", none),
    ("10000001", none),
    ("2.5", none),
  )
  text = earlier_save.replace(`"cores"`, "\"set_aside\":{written},\"cores\"")
  expect json.try_decode<Plan>(text).map(plan => Int(plan.set_aside)) == amount
}

test "an earlier save with a repeated name loses nothing else" {
  plan = json.decode<Plan>(earlier_save.replace(`"B"`, `"A"`))
  expect json.encode(plan) == earlier_save.replace(`"B"`, `"A 2"`)
}
