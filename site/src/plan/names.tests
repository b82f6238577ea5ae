fn mended(names: [Str]) -> List<Text> {
  stages =
    List.filled_by(names.size, at => Stage { id: at, name: names[at], jobs: 1, time: 1, memory: 1 })
  with_distinct_names(stages).map(stage => Text(stage.name))
}

test "a repeated name gets the first number that no other stage has" {
  expect mended(["A", "A", "A 2", "A"]) == ["A", "A 3", "A 2", "A 4"]
  expect mended(["é".repeat(40), "é".repeat(40)])[1] == "é".repeat(38) + " 2"
  expect mended(["Link", "link", "Línk", "Li nk"]) == ["Link", "link", "Línk", "Li nk"]
}

test "a stage can't take a name that looks like another's" {
  var plan = four_stages()
  plan.apply(:stage(0, :name("Café au lait")))
  alike = each(
    "Café au lait",
    "Café  au lait",
    "Café\u{a0}au lait ",
    "Cafe\u{301} au lait",
    "Ca\u{200b}fé au lait",
  )
  plan.apply(:stage(1, :name(alike)))
  expect plan.stages[1].name == "B"
  plan.apply(:stage(0, :name(alike)))
  expect plan.stages[0].name == alike
}
