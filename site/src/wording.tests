import ./build { Build }
import ./model
import ./samples {
  Figure, Row, Sketch, Small, crowded, forecast_for, forecast_of, sketched_with_caps, stages_of,
}
import ./units { gigabyte }
import ./series

const for_this_order =
  "in this page's own order of jobs. Another order or other caps might make it."

fn two_stages(cores: Int, gb: Figure, deadline: Int) -> Forecast {
  rows = [
    Row { name: "A", jobs: 12, minutes: 10, gb: 2 },
    Row { name: "B", jobs: 1, minutes: 5, gb: 1, waits_for: ["A"] },
  ]
  forecast_for(rows, cores, gb, deadline)
}

test "a recommendation says how it fits the machine" {
  expect recommendation(two_stages(cores: 5, gb: 64, deadline: 35)) == Finding {
    answer: "Run 4 jobs at once",
    reason: "That's the fewest that meet the deadline of 35 min, and the rebuild takes 35 min. "
      + "This machine has 1 core to spare.",
  }

  expect recommendation(two_stages(cores: 4, gb: 64, deadline: 35)).reason
    .ends_with("every core of this machine.")
  expect recommendation(two_stages(cores: 2, gb: 64, deadline: 35)).reason
    .ends_with("This machine is 2 cores short, and takes 1 h 5 min at best.")
  expect recommendation(two_stages(cores: 2, gb: 64, deadline: 125)).answer == "Run 1 job at a time"
}

test "a missed deadline says what's in the way" {
  expect recommendation(two_stages(cores: 4, gb: 64, deadline: 14)) == Finding {
    answer: "No count meets the deadline",
    reason: "The fastest from 1 to 64 is 12 jobs at once, which takes 15 min and not 14 min. "
      + "No machine can make it, since the longest chain alone takes 15 min.",
  }

  expect recommendation(two_stages(cores: 4, gb: 8, deadline: 15)).reason
    .ends_with("With 8 GB of memory, even a core for every job is too slow {for_this_order}")
  wide =
    forecast_for([Row { name: "A", jobs: 100, minutes: 1, gb: 0 }], cores: 4, gb: 1, deadline: 1)
  expect recommendation(wide).reason.ends_with("more cores than that could make it.")
  expect knee(wide) == Finding {
    answer: "Beyond 64 cores",
    reason: "They still help at the last count tried. A core for every job would take 1 min.",
  }
}

// With 76 cores the rebuild takes 4 min. With a core for every job, C takes the memory that B is
// about to need, and it takes 5.
test "memory isn't blamed for a deadline that an untried count would meet" {
  rows = [
    Row { name: "A", jobs: 1, minutes: 1, gb: 0 },
    Row { name: "B", jobs: 1, minutes: 3, gb: 20, waits_for: ["A"] },
    Row { name: "C", jobs: 150, minutes: 2, gb: 1 },
  ]
  expect recommendation(forecast_for(rows, cores: 64, gb: 100, deadline: 4)).answer
    == "Run 76 jobs at once"
  forecast = forecast_for(rows, cores: 32, gb: 100, deadline: 4)
  expect recommendation(forecast) == Finding {
    answer: "No count up to 64 meets the deadline",
    reason: "The fastest from 1 to 64 is 51 jobs at once, which takes 6 min and not 4 min. "
      + "With 100 GB of memory, a core for every job is too slow as well, {for_this_order} "
      + "The counts in between weren't tried.",
  }
}

// The deadline is the best time at any count at all, so giving up on it is always wrong.
test "nothing is ruled out for counts that weren't tried" (
  crowd: Sketch,
  chain: List<Sketch>,
  spare: Small,
) {
  (stages, memory) = (crowded(crowd, chain), 80 + 20 * spare)
  build = Build(stages, memory)
  jobs = stages.sum(stage => Int(stage.jobs))
  best = List.filled_by(jobs, at => series.finish_time(build, at + 1)).min() else never
  forecast = forecast_of(stages, 1, memory, best)
  if forecast.recommended() is none { expect forecast.why_late() is not :memory | :chain }
  expect recommendation(forecast).answer != "No count meets the deadline"
  expect forecast.floor == best or not knee(forecast).reason.contains("the best time with")
}

test "the limit is named with its figures" {
  expect limit(two_stages(cores: 4, gb: 64, deadline: 60)) == Finding {
    answer: "A chain of stages",
    reason: "A → B takes at least 15 min on any machine.",
  }

  expect limit(two_stages(cores: 4, gb: 12, deadline: 60)) == Finding {
    answer: "Memory and a chain",
    reason: "With cores to spare, 12 GB holds the rebuild to 25 min. A → B takes 15 min.",
  }

  expect limit(two_stages(cores: 4, gb: 8, deadline: 60)) == Finding {
    answer: "Memory",
    reason: "With cores to spare, 8 GB holds the rebuild to 35 min. Its longest chain takes only "
      + "15 min.",
  }
}

test "a figure for the memory says so if it's only what's left for jobs" {
  rows = [Row { name: "A", jobs: 12, minutes: 10, gb: 2 }]
  forecast = forecast_for(rows, cores: 4, gb: 12, deadline: 15, set_aside: 4)
  expect recommendation(forecast).reason.ends_with(
    "With 8 GB of memory left for jobs, even a core for every job is too slow {for_this_order}"
  )
  expect limit(forecast).reason
    .starts_with("With cores to spare, the 8 GB left for jobs holds the rebuild to 30 min.")
}

test "each way of naming the memory says that it's what's left, just when some is set aside" {
  (phrase, if_whole, if_left) = each(
    (MemoryPhrase.amount, "32 GB", "28 GB left for jobs"),
    (MemoryPhrase.the_amount, "32 GB", "the 28 GB left for jobs"),
    (MemoryPhrase.amount_of_memory, "32 GB of memory", "28 GB of memory left for jobs"),
    (MemoryPhrase.what_the_machine_has, "the machine has", "the machine has left for jobs"),
  )
  expect memory_for_jobs(Ram { whole: 32 * gigabyte, set_aside: 0 }, phrase) == if_whole
  expect memory_for_jobs(Ram { whole: 32 * gigabyte, set_aside: 4 * gigabyte }, phrase) == if_left
}

test "twice the memory first makes up what the machine lacks of the amount that's set aside" {
  expect with_twice_the_memory(Ram { whole: 16 * gigabyte, set_aside: 24 * gigabyte })
    == "With 32 GB (8 GB for jobs)"
}

test "one stage by itself isn't called a chain" {
  rows = [Row { name: "A", jobs: 3, minutes: 10, gb: 0 }]
  expect limit(forecast_for(rows, cores: 4, gb: 1, deadline: 1)) == Finding {
    answer: "The length of a job",
    reason: "One job of “A” takes 10 min on any machine.",
  }
}

fn capped_links(cap: Int, gb: Figure, deadline: Int) -> Forecast {
  forecast_for(
    [Row { name: "A", jobs: 6, minutes: 10, gb: 10, cap }],
    cores: 8,
    gb: gb,
    deadline: deadline,
  )
}

test "a cap is named as the limit, by itself or with memory" {
  expect limit(capped_links(cap: 2, gb: 64, deadline: 30)) == Finding {
    answer: "The cap on “A”",
    reason: "A takes at least 30 min, with the cap on “A”. Without caps the longest chain takes 10 min.",
  }

  expect limit(capped_links(cap: 3, gb: 20, deadline: 30)) == Finding {
    answer: "Memory and the cap on “A”",
    reason: "With cores to spare, 20 GB holds the rebuild to 30 min. A takes 20 min, with the cap on “A”.",
  }

  expect limit(capped_links(cap: 3, gb: 10, deadline: 30)).answer == "Memory"
  expect limit(capped_links(cap: 3, gb: 10, deadline: 30)).reason
    .ends_with("takes only 20 min, with the cap on “A”.")
}

test "only the caps that lengthen the longest chain are named" {
  rows = [
    Row { name: "A", jobs: 4, minutes: 1, gb: 0, cap: 2 },
    Row { name: "B", jobs: 2, minutes: 1, gb: 0, waits_for: ["A"], cap: 2 },
    Row { name: "C", jobs: 5, minutes: 1, gb: 0, waits_for: ["B"], cap: 2 },
    Row { name: "D", jobs: 3, minutes: 1, gb: 0, cap: 2 },
  ]
  expect limit(forecast_for(rows, cores: 8, gb: 1, deadline: 1)).answer == "The caps on “A” and “C”"
  tied = [
    Row { name: "A", jobs: 3, minutes: 1, gb: 0, cap: 1 },
    Row { name: "B", jobs: 1, minutes: 3, gb: 0 },
  ]
  expect limit(forecast_for(tied, cores: 8, gb: 1, deadline: 1)).reason
    == "One job of “B” takes 3 min on any machine."
  slight = [
    Row { name: "A", jobs: 2, minutes: 1, gb: 0, cap: 1 },
    Row { name: "B", jobs: 1, minutes: 19, gb: 0, waits_for: ["A"] },
  ]
  expect limit(forecast_for(slight, cores: 8, gb: 1, deadline: 1)) == Finding {
    answer: "A chain of stages",
    reason: "A → B takes at least 21 min on any machine, with the cap on “A”.",
  }
}

test "a deadline that a cap misses isn't blamed on memory, or called impossible" {
  expect recommendation(capped_links(cap: 2, gb: 64, deadline: 29)) == Finding {
    answer: "No count meets the deadline",
    reason: "The fastest from 1 to 64 is 2 jobs at once, which takes 30 min and not 29 min. "
      + "With the cap on “A”, the longest chain takes 30 min. Without caps the longest takes 10 min.",
  }

  expect recommendation(capped_links(cap: 2, gb: 64, deadline: 9)).reason.ends_with(
    "No machine can make it, since the longest chain alone takes 10 min. "
      + "With the cap on “A”, the longest chain takes 30 min."
  )
  expect recommendation(capped_links(cap: 3, gb: 20, deadline: 29)).reason.ends_with(
    "With 20 GB of memory, even a core for every job is too slow {for_this_order} "
      + "With the cap on “A”, the longest chain takes 20 min."
  )
}

test "a machine isn't called short of cores if safe settings are in time on it" {
  rows = [
    Row { name: "A", jobs: 4, minutes: 1, gb: 1 },
    Row { name: "B", jobs: 2, minutes: 1, gb: 2 },
    Row { name: "C", jobs: 2, minutes: 1, gb: 4 },
  ]
  expect recommendation(forecast_for(rows, cores: 3, gb: 7, deadline: 3)) == Finding {
    answer: "Run 5 jobs at once",
    reason: "That's the fewest that meet the deadline of 3 min without more caps, and the rebuild takes 3 min. "
      + "That's 2 cores more than you have. "
      + "The safe settings do meet it on this machine, since caps can make a build quicker.",
  }
}

// The deadline is the quickest safe time, so the safe settings always meet it.
test "the recommendation never contradicts the safe settings" (
  sketches: List<Sketch>,
  cores: Small,
  spare: Small,
) {
  (stages, memory) = (sketched_with_caps(sketches), 4 + spare)
  deadline = forecast_of(stages, cores, memory, 0).quickest_safe(:as_it_is).finish
  forecast = forecast_of(stages, cores, memory, deadline)
  (advice, recommended) = (recommendation(forecast), forecast.recommended()?.cores else 65)
  expect "{advice.answer} {advice.reason}".contains("without more caps")
    == (recommended > forecast.safe_settings().count)
  expect advice.reason.ends_with(settings_meet_it) == (recommended > cores)
}

// The time that a tool takes if it prefers the stages as they're listed, or the other way round.
fn times_in_other_orders(stages: [Stage], cores: Int, memory: Int) -> List<Int> {
  listed = List.filled_by(stages.size, at => Size(at))
  [listed, listed.reversed()].map(
    order => Int(model.play_in_order(stages, order, cores, memory).size)
  )
}

test "a safe time that another order would miss is only given for the page's own" (
  sketches: List<Sketch>,
  cores: Small,
  spare: Small,
) {
  forecast = forecast_of(sketched_with_caps(sketches), cores, 4 + spare, 0)
  settings = forecast.safe_settings()
  stages = forecast.sweep.build.with_caps(settings.caps.of_stages).stages
  if times_in_other_orders(stages, settings.count, 1000).all(it => it <= settings.finish) { return }
  for sentence in safe_outcome(forecast).split_text(". ") {
    if sentence.contains(time_text(settings.finish)) {
      expect sentence.contains("this page's own order") and not sentence.contains("whatever order")
    }
  }
}

// The deadline is what some other order takes on this machine, so ruling it out is always wrong.
test "a deadline that another order would meet isn't ruled out" (
  sketches: List<Sketch>,
  cores: Small,
  spare: Small,
) {
  (stages, memory) = (sketched_with_caps(sketches), 4 + spare)
  deadline = times_in_other_orders(stages, cores, memory).min() else never
  forecast = forecast_of(stages, cores, memory, deadline)
  reason = recommendation(forecast).reason
  expect not reason.contains("No machine can")
  if reason.contains("of memory") {
    expect reason.contains("this page's own order")
      and reason.contains("Another order or other caps might")
  }
}

test "the better buy is named with what each would save" {
  expect better_buy(two_stages(cores: 3, gb: 64, deadline: 60)) == Finding {
    answer: "More cores",
    reason: "Twice the cores saves 20 min, and twice the memory saves nothing.",
  }

  expect better_buy(two_stages(cores: 4, gb: 6, deadline: 60)) == Finding {
    answer: "More memory",
    reason: "Twice the cores saves nothing, and twice the memory saves 10 min.",
  }

  expect better_buy(two_stages(cores: 3, gb: 6, deadline: 60)) == Finding {
    answer: "Only both together",
    reason: "Neither helps alone, but doubling both saves 20 min.",
  }

  expect better_buy(two_stages(cores: 12, gb: 24, deadline: 60)).answer == "Neither"
  long_link = [
    Row { name: "A", jobs: 2, minutes: 1, gb: 0 },
    Row { name: "B", jobs: 1, minutes: 19, gb: 0, waits_for: ["A"] },
  ]
  expect better_buy(forecast_for(long_link, cores: 1, gb: 1, deadline: 1)).answer
    == "More cores, but barely"
}

test "two upgrades that save the same are both offered" {
  rows = [
    Row { name: "A", jobs: 4, minutes: 10, gb: 0 },
    Row { name: "B", jobs: 2, minutes: 10, gb: 4, waits_for: ["A"] },
  ]
  expect better_buy(forecast_for(rows, cores: 2, gb: 4, deadline: 1))
    == Finding { answer: "Either one", reason: "Doubling cores or memory saves 10 min." }
}

test "memory that makes a build slower is said to cost time" {
  // With room for both of A's jobs, they take both cores, and B and C are left to the end.
  rows = [
    Row { name: "A", jobs: 2, minutes: 2, gb: 2 },
    Row { name: "B", jobs: 3, minutes: 1, gb: 1 },
    Row { name: "C", jobs: 1, minutes: 1, gb: 1, waits_for: ["B"] },
  ]
  forecast = forecast_for(rows, cores: 2, gb: 3, deadline: 1)
  expect effect(forecast, :memory) == "costs 1 min"
  expect better_buy(forecast).answer == "Only both together"
}

test "a circle is followed all the way round" {
  stages = stages_of([(1, 1, 1, [2]), (1, 1, 1, [1]), (1, 1, 1, [0])])
  expect circle(stages, [0, 2]) == "“A” waits for “C”, which waits for “A”."
  expect circle(stages, [1]) == "“B” waits for itself."
}

const four_gigabytes = Ram { whole: 4 * gigabyte, set_aside: 0 }

fn named(name: Str) -> Stage {
  Stage { id: 0, name, jobs: 1, time: 1, memory: 12 * gigabyte }
}

test "a job that's too large is named, even if its name shows nothing" {
  expect too_large(named("\u{ad}"), four_gigabytes)
    == "One job of “(no name)” needs 12 GB, and the machine has 4 GB."
}

// A browser would draw the rest of the sentence backwards, with 12 as 21.
test "a name can't reverse the figures that follow it" {
  expect too_large(named("Link\u{202e}"), four_gigabytes)
    == "One job of “Link” needs 12 GB, and the machine has 4 GB."
}

table Piece   | text: Str {
  letter      | "a"
  hebrew      | "ק"
  space       | " "
  soft_hyphen | "\u{ad}"
  filler      | "\u{3164}"
  control     | "\u{1}"
  override    | "\u{202e}"
  isolate     | "\u{2067}"
  end_isolate | "\u{2069}"
}

// Right-to-left letters are set apart from the words around them, and nothing else changes
// direction.
fn reads_left_to_right(sentence: Str) -> Bool {
  var depth = 0
  for char in sentence.chars {
    if char == '\u{2068}' { depth += 1 }
    if char == '\u{2069}' { depth -= 1 }
    if depth < 0 or char is '\u{202e}' | '\u{2067}' or (char == 'ק' and depth == 0) { return false }
  }

  depth == 0
}

test "any name can be seen in a sentence, and leaves the rest in order" (pieces: List<Piece>) {
  name = plan.Name.of(pieces.map(piece => Text(piece.text)).join("")) else return
  stages = [named(name), Stage { ..named("B"), id: 1, waits_for: [0] }]
  has_letter = pieces.has(:letter) or pieces.has(:hebrew)
  for sentence in [
    too_large(stages[0], four_gigabytes),
    circle(stages, [0, 1]),
    limit(forecast_of(stages[..1], 1, 12 * gigabyte, 1)).reason,
    limit(forecast_of(stages, 1, 12 * gigabyte, 1)).reason,
    limit(forecast_of([Stage { ..stages[0], jobs: 2, cap: 1 }], 1, 12 * gigabyte, 1)).answer,
  ] {
    expect reads_left_to_right(sentence)
    expect sentence.contains("(no name)") == not has_letter
    expect sentence.contains("ק") == pieces.has(:hebrew)
  }
}
