fn mended(names: [Str]) -> List<Text> {
  stages =
    List.filled_by(names.size, at => Stage { id: at, name: names[at], jobs: 1, time: 1, memory: 1 })
  with_distinct_names(stages).map(stage => Text(stage.name))
}

test "a repeated name gets the first number that no other stage has" {
  expect mended(["A", "A", "A 2", "A"]) == ["A", "A 3", "A 2", "A 4"]
  expect mended(["é".repeat(40), "é".repeat(40)])[1] == "é".repeat(38) + " 2"
  expect mended(["Link", "link", "Línk", "Li nk"]) == ["Link", "link", "Línk", "Li nk"]
}

test "a stage can't take a name that looks like another's" {
  var plan = four_stages()
  plan.apply(:stage(0, :name("Café au lait")))
  alike = each(
    "Café au lait",
    "Café  au lait",
    "Café\u{a0}au lait ",
    "Cafe\u{301} au lait",
    "Ca\u{200b}fé au lait",
  )
  plan.apply(:stage(1, :name(alike)))
  expect plan.stages[1].name == "B"
  plan.apply(:stage(0, :name(alike)))
  expect plan.stages[0].name == alike
}

test "a name that's typed is trimmed, and refused if it shows nothing, is too long or is taken" {
  plan = four_stages()
  expect plan.read_name(0, " Link\u{a0}") == "Link" and plan.read_name(0, "A") == "A"
  expect plan.read_name(0, "é".repeat(40)) == "é".repeat(40)
  expect plan.read_name(0, each("", " \u{ad}", "é".repeat(41))) fails :unusable
  expect plan.read_name(0, "B ") fails :taken("B")
}
