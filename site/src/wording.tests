import ./build { Build }
import ./forecast { forecast_of }
import ./model
import ./samples { Sketch, Small, capped, crowded, sketched_with_caps, stages_of }

const for_this_order =
  "in this page's own order of jobs. Another order or other caps might make it."

// A has twelve jobs of 10 minutes and 2 GB, and then B has one of 5 minutes.
fn two_stages(cores: Int, gigabytes: Int, minutes: Int) -> Forecast {
  stages = stages_of([(12, 1000, 200, []), (1, 500, 100, [0])])
  forecast_of(stages, cores, gigabytes * 100, minutes * 100)
}

test "a recommendation says how it fits the machine" {
  expect recommendation(two_stages(5, 64, 35)) == Finding {
    answer: "Run 4 jobs at once",
    reason: "That's the fewest that meet the deadline of 35 min, and the rebuild takes 35 min. "
      + "This machine has 1 core to spare.",
  }

  expect recommendation(two_stages(4, 64, 35)).reason.ends_with("every core of this machine.")
  expect recommendation(two_stages(2, 64, 35)).reason
    .ends_with("This machine is 2 cores short, and takes 1 h 5 min at best.")
  expect recommendation(two_stages(2, 64, 125)).answer == "Run 1 job at a time"
}

test "a missed deadline says what's in the way" {
  expect recommendation(two_stages(4, 64, 14)) == Finding {
    answer: "No count meets the deadline",
    reason: "The fastest from 1 to 64 is 12 jobs at once, which takes 15 min and not 14 min. "
      + "No machine can make it, since the longest chain alone takes 15 min.",
  }

  expect recommendation(two_stages(4, 8, 15)).reason
    .ends_with("With 8 GB of memory, even a core for every job is too slow {for_this_order}")
  wide = forecast_of(stages_of([(100, 100, 0, [])]), 4, 100, 100)
  expect recommendation(wide).reason.ends_with("more cores than that could make it.")
  expect knee(wide) == Finding {
    answer: "Beyond 64 cores",
    reason: "They still help at the last count tried. A core for every job would take 1 min.",
  }
}

// With 76 cores the rebuild takes 4 min. With a core for every job, C takes the memory that B is
// about to need, and it takes 5.
test "memory isn't blamed for a deadline that an untried count would meet" {
  stages = stages_of([(1, 100, 0, []), (1, 300, 2000, [0]), (150, 200, 100, [])])
  expect recommendation(forecast_of(stages, 64, 10_000, 400)).answer == "Run 76 jobs at once"
  forecast = forecast_of(stages, 32, 10_000, 400)
  expect recommendation(forecast) == Finding {
    answer: "No count up to 64 meets the deadline",
    reason: "The fastest from 1 to 64 is 51 jobs at once, which takes 6 min and not 4 min. "
      + "With 100 GB of memory, a core for every job is too slow as well, {for_this_order} "
      + "The counts in between weren't tried.",
  }
}

// The deadline is the best time at any count at all, so giving up on it is always wrong.
test "nothing is ruled out for counts that weren't tried" (
  crowd: Sketch,
  chain: List<Sketch>,
  spare: Small,
) {
  (stages, memory) = (crowded(crowd, chain), 80 + 20 * spare)
  build = Build(stages, memory)
  jobs = stages.sum(stage => Int(stage.jobs))
  best = List.filled_by(jobs, at => sweep.finish_time(build, at + 1)).min() else never
  forecast = forecast_of(stages, 1, memory, best)
  if forecast.recommended() is none { expect forecast.why_late() is not :memory | :chain }
  expect recommendation(forecast).answer != "No count meets the deadline"
  expect forecast.floor == best or not knee(forecast).reason.contains("the best time with")
}

test "the limit is named with its figures" {
  expect limit(two_stages(4, 64, 60)) == Finding {
    answer: "A chain of stages",
    reason: "A → B takes at least 15 min on any machine.",
  }

  expect limit(two_stages(4, 12, 60)) == Finding {
    answer: "Memory and a chain",
    reason: "With cores to spare, 12 GB holds the rebuild to 25 min. A → B takes 15 min.",
  }

  expect limit(two_stages(4, 8, 60)) == Finding {
    answer: "Memory",
    reason: "With cores to spare, 8 GB holds the rebuild to 35 min. Its longest chain takes only "
      + "15 min.",
  }
}

test "a figure for the memory says so if it's only what's left for jobs" {
  forecast = forecast_of(stages_of([(12, 1000, 200, [])]), 4, 1200, 1500, set_aside: 400)
  expect recommendation(forecast).reason.ends_with(
    "With 8 GB of memory left for jobs, even a core for every job is too slow {for_this_order}"
  )
  expect limit(forecast).reason
    .starts_with("With cores to spare, the 8 GB left for jobs holds the rebuild to 30 min.")
}

test "twice the memory first makes up what the machine lacks of the amount that's set aside" {
  expect with_twice_the_memory(Ram { whole: 1600, set_aside: 2400 }) == "With 32 GB (8 GB for jobs)"
}

test "one stage by itself isn't called a chain" {
  expect limit(forecast_of(stages_of([(3, 1000, 0, [])]), 4, 100, 100)) == Finding {
    answer: "The length of a job",
    reason: "One job of “A” takes 10 min on any machine.",
  }
}

// Six jobs of 10 minutes and 10 GB.
fn capped_links(cap: Int, gigabytes: Int, minutes: Int) -> Forecast {
  forecast_of(capped(stages_of([(6, 1000, 1000, [])]), 0, cap), 8, gigabytes * 100, minutes * 100)
}

test "a cap is named as the limit, by itself or with memory" {
  expect limit(capped_links(2, 64, 30)) == Finding {
    answer: "The cap on “A”",
    reason: "A takes at least 30 min, with the cap on “A”. Without caps the longest chain takes 10 min.",
  }

  expect limit(capped_links(3, 20, 30)) == Finding {
    answer: "Memory and the cap on “A”",
    reason: "With cores to spare, 20 GB holds the rebuild to 30 min. A takes 20 min, with the cap on “A”.",
  }

  expect limit(capped_links(3, 10, 30)).answer == "Memory"
  expect limit(capped_links(3, 10, 30)).reason.ends_with("takes only 20 min, with the cap on “A”.")
}

test "only the caps that lengthen the longest chain are named" {
  var stages = stages_of([(4, 100, 0, []), (2, 100, 0, [0]), (5, 100, 0, [1]), (3, 100, 0, [])])
  for at in 0..4 { stages[at].cap = 2 }
  expect limit(forecast_of(stages, 8, 1, 1)).answer == "The caps on “A” and “C”"
  tied = capped(stages_of([(3, 100, 0, []), (1, 300, 0, [])]), 0, 1)
  expect limit(forecast_of(tied, 8, 1, 1)).reason == "One job of “B” takes 3 min on any machine."
  slight = capped(stages_of([(2, 100, 0, []), (1, 1900, 0, [0])]), 0, 1)
  expect limit(forecast_of(slight, 8, 1, 1)) == Finding {
    answer: "A chain of stages",
    reason: "A → B takes at least 21 min on any machine, with the cap on “A”.",
  }
}

test "a deadline that a cap misses isn't blamed on memory, or called impossible" {
  expect recommendation(capped_links(2, 64, 29)) == Finding {
    answer: "No count meets the deadline",
    reason: "The fastest from 1 to 64 is 2 jobs at once, which takes 30 min and not 29 min. "
      + "With the cap on “A”, the longest chain takes 30 min. Without caps the longest takes 10 min.",
  }

  expect recommendation(capped_links(2, 64, 9)).reason.ends_with(
    "No machine can make it, since the longest chain alone takes 10 min. "
      + "With the cap on “A”, the longest chain takes 30 min."
  )
  expect recommendation(capped_links(3, 20, 29)).reason.ends_with(
    "With 20 GB of memory, even a core for every job is too slow {for_this_order} "
      + "With the cap on “A”, the longest chain takes 20 min."
  )
}

test "a machine isn't called short of cores if safe settings are in time on it" {
  stages = stages_of([(4, 100, 100, []), (2, 100, 200, []), (2, 100, 400, [])])
  expect recommendation(forecast_of(stages, 3, 700, 300)) == Finding {
    answer: "Run 5 jobs at once",
    reason: "That's the fewest that meet the deadline of 3 min without more caps, and the rebuild takes 3 min. "
      + "That's 2 cores more than you have. "
      + "The safe settings do meet it on this machine, since caps can make a build quicker.",
  }
}

// The deadline is the quickest safe time, so the safe settings always meet it.
test "the recommendation never contradicts the safe settings" (
  sketches: List<Sketch>,
  cores: Small,
  spare: Small,
) {
  (stages, memory) = (sketched_with_caps(sketches), 4 + spare)
  deadline = forecast_of(stages, cores, memory, 0).quickest_safe(:as_it_is).finish
  forecast = forecast_of(stages, cores, memory, deadline)
  (advice, recommended) = (recommendation(forecast), forecast.recommended()?.cores else 65)
  expect "{advice.answer} {advice.reason}".contains("without more caps")
    == (recommended > forecast.safe_settings().count)
  expect advice.reason.ends_with(settings_meet_it) == (recommended > cores)
}

// The time that a tool takes if it prefers the stages as they're listed, or the other way round.
fn times_in_other_orders(stages: [Stage], cores: Int, memory: Int) -> List<Int> {
  listed = List.filled_by(stages.size, at => Size(at))
  [listed, listed.reversed()].map(
    order => Int(model.play_in_order(stages, order, cores, memory).size)
  )
}

test "a safe time that another order would miss is only given for the page's own" (
  sketches: List<Sketch>,
  cores: Small,
  spare: Small,
) {
  forecast = forecast_of(sketched_with_caps(sketches), cores, 4 + spare, 0)
  settings = forecast.safe_settings()
  stages = forecast.build.with_caps(settings.caps.of_stages).stages
  if times_in_other_orders(stages, settings.count, 1000).all(it => it <= settings.finish) { return }
  for sentence in safe_outcome(forecast).split_text(". ") {
    if sentence.contains(time_text(settings.finish)) {
      expect sentence.contains("this page's own order") and not sentence.contains("whatever order")
    }
  }
}

// The deadline is what some other order takes on this machine, so ruling it out is always wrong.
test "a deadline that another order would meet isn't ruled out" (
  sketches: List<Sketch>,
  cores: Small,
  spare: Small,
) {
  (stages, memory) = (sketched_with_caps(sketches), 4 + spare)
  deadline = times_in_other_orders(stages, cores, memory).min() else never
  forecast = forecast_of(stages, cores, memory, deadline)
  reason = recommendation(forecast).reason
  expect not reason.contains("No machine can")
  if reason.contains("of memory") {
    expect reason.contains("this page's own order")
      and reason.contains("Another order or other caps might")
  }
}

test "the better buy is named with what each would save" {
  expect better_buy(two_stages(3, 64, 60)) == Finding {
    answer: "More cores",
    reason: "Twice the cores saves 20 min, and twice the memory saves nothing.",
  }

  expect better_buy(two_stages(4, 6, 60)) == Finding {
    answer: "More memory",
    reason: "Twice the cores saves nothing, and twice the memory saves 10 min.",
  }

  expect better_buy(two_stages(3, 6, 60)) == Finding {
    answer: "Only both together",
    reason: "Neither helps alone, but doubling both saves 20 min.",
  }

  expect better_buy(two_stages(12, 24, 60)).answer == "Neither"
  long_link = stages_of([(2, 100, 0, []), (1, 1900, 0, [0])])
  expect better_buy(forecast_of(long_link, 1, 100, 100)).answer == "More cores, but barely"
}

test "two upgrades that save the same are both offered" {
  stages = stages_of([(4, 1000, 0, []), (2, 1000, 400, [0])])
  expect better_buy(forecast_of(stages, 2, 400, 100))
    == Finding { answer: "Either one", reason: "Doubling cores or memory saves 10 min." }
}

test "memory that makes a build slower is said to cost time" {
  // With room for both of A's jobs, they take both cores, and B and C are left to the end.
  stages = stages_of([(2, 200, 200, []), (3, 100, 100, []), (1, 100, 100, [1])])
  forecast = forecast_of(stages, 2, 300, 100)
  expect effect(forecast, :memory) == "costs 1 min"
  expect better_buy(forecast).answer == "Only both together"
}

test "a circle is followed all the way round" {
  stages = stages_of([(1, 1, 1, [2]), (1, 1, 1, [1]), (1, 1, 1, [0])])
  expect circle(stages, [0, 2]) == "“A” waits for “C”, which waits for “A”."
  expect circle(stages, [1]) == "“B” waits for itself."
}

const four_gigabytes = Ram { whole: 400, set_aside: 0 }

fn named(name: Str) -> Stage { Stage { id: 0, name, jobs: 1, time: 1, memory: 1200 } }

test "a job that's too large is named, even if its name shows nothing" {
  expect too_large(named("\u{ad}"), four_gigabytes)
    == "One job of “(no name)” needs 12 GB, and the machine has 4 GB."
}

// A browser would draw the rest of the sentence backwards, with 12 as 21.
test "a name can't reverse the figures that follow it" {
  expect too_large(named("Link\u{202e}"), four_gigabytes)
    == "One job of “Link” needs 12 GB, and the machine has 4 GB."
}

table Piece   | text: Str {
  letter      | "a"
  hebrew      | "ק"
  space       | " "
  soft_hyphen | "\u{ad}"
  filler      | "\u{3164}"
  control     | "\u{1}"
  override    | "\u{202e}"
  isolate     | "\u{2067}"
  end_isolate | "\u{2069}"
}

// Right-to-left letters are set apart from the words around them, and nothing else changes
// direction.
fn reads_left_to_right(sentence: Str) -> Bool {
  var depth = 0
  for char in sentence.chars {
    if char == '\u{2068}' { depth += 1 }
    if char == '\u{2069}' { depth -= 1 }
    if depth < 0 or char is '\u{202e}' | '\u{2067}' or (char == 'ק' and depth == 0) { return false }
  }

  depth == 0
}

test "any name can be seen in a sentence, and leaves the rest in order" (pieces: List<Piece>) {
  name = plan.Name.of(pieces.map(piece => Text(piece.text)).join("")) else return
  stages = [named(name), Stage { ..named("B"), id: 1, waits_for: [0] }]
  has_letter = pieces.has(:letter) or pieces.has(:hebrew)
  for sentence in [
    too_large(stages[0], four_gigabytes),
    circle(stages, [0, 1]),
    limit(forecast_of(stages[..1], 1, 1200, 1)).reason,
    limit(forecast_of(stages, 1, 1200, 1)).reason,
    limit(forecast_of([Stage { ..stages[0], jobs: 2, cap: 1 }], 1, 1200, 1)).answer,
  ] {
    expect reads_left_to_right(sentence)
    expect sentence.contains("(no name)") == not has_letter
    expect sentence.contains("ק") == pieces.has(:hebrew)
  }
}
