import ../build { Build }
import ../samples { Row, Sketch, Small, crowded, forecast_for, forecast_of, sketched_with_caps }
import ../series

test "a recommendation says how it fits the machine" {
  expect recommendation(two_stages(cores: 5, gb: 64, deadline: 35)) == Finding {
    answer: "Run 4 jobs at once",
    reason: "That's the fewest that meet the deadline of 35 min, and the rebuild takes 35 min. "
      + "This machine has 1 core to spare.",
  }

  expect recommendation(two_stages(cores: 4, gb: 64, deadline: 35)).reason
    .ends_with("every core of this machine.")
  expect recommendation(two_stages(cores: 2, gb: 64, deadline: 35)).reason
    .ends_with("This machine is 2 cores short, and takes 1 h 5 min at best.")
  expect recommendation(two_stages(cores: 2, gb: 64, deadline: 125)).answer == "Run 1 job at a time"
}

test "a missed deadline says what's in the way" {
  expect recommendation(two_stages(cores: 4, gb: 64, deadline: 14)) == Finding {
    answer: "No count meets the deadline",
    reason: "The fastest from 1 to 64 is 12 jobs at once, which takes 15 min and not 14 min. "
      + "No machine can make it, since the longest chain alone takes 15 min.",
  }

  expect recommendation(two_stages(cores: 4, gb: 8, deadline: 15)).reason
    .ends_with("With 8 GB of memory, even a core for every job is too slow {for_this_order}")
  wide =
    forecast_for([Row { name: "A", jobs: 100, minutes: 1, gb: 0 }], cores: 4, gb: 1, deadline: 1)
  expect recommendation(wide).reason.ends_with("more cores than that could make it.")
  expect knee(wide) == Finding {
    answer: "Beyond 64 cores",
    reason: "They still help at the last count tried. A core for every job would take 1 min.",
  }
}

// With 76 cores the rebuild takes 4 min. With a core for every job, C takes the memory that B is
// about to need, and it takes 5.
test "memory isn't blamed for a deadline that an untried count would meet" {
  rows = [
    Row { name: "A", jobs: 1, minutes: 1, gb: 0 },
    Row { name: "B", jobs: 1, minutes: 3, gb: 20, waits_for: ["A"] },
    Row { name: "C", jobs: 150, minutes: 2, gb: 1 },
  ]
  expect recommendation(forecast_for(rows, cores: 64, gb: 100, deadline: 4)).answer
    == "Run 76 jobs at once"
  forecast = forecast_for(rows, cores: 32, gb: 100, deadline: 4)
  expect recommendation(forecast) == Finding {
    answer: "No count up to 64 meets the deadline",
    reason: "The fastest from 1 to 64 is 51 jobs at once, which takes 6 min and not 4 min. "
      + "With 100 GB of memory, a core for every job is too slow as well, {for_this_order} "
      + "The counts in between weren't tried.",
  }
}

// The deadline is the best time at any count at all, so giving up on it is always wrong.
test "nothing is ruled out for counts that weren't tried" (
  crowd: Sketch,
  chain: List<Sketch>,
  spare: Small,
) {
  (stages, memory) = (crowded(crowd, chain), 80 + 20 * spare)
  build = Build(stages, memory)
  jobs = stages.sum(stage => Int(stage.jobs))
  best = List.filled_by(jobs, at => series.finish_time(build, at + 1)).min() else never
  forecast = forecast_of(stages, 1, memory, best)
  if forecast.recommended() is none { expect forecast.why_late() is not :memory | :chain }
  expect recommendation(forecast).answer != "No count meets the deadline"
  expect forecast.floor == best or not knee(forecast).reason.contains("the best time with")
}

test "a deadline that a cap misses isn't blamed on memory, or called impossible" {
  expect recommendation(capped_links(cap: 2, gb: 64, deadline: 29)) == Finding {
    answer: "No count meets the deadline",
    reason: "The fastest from 1 to 64 is 2 jobs at once, which takes 30 min and not 29 min. "
      + "With the cap on “A”, the longest chain takes 30 min. Without caps the longest takes 10 min.",
  }

  expect recommendation(capped_links(cap: 2, gb: 64, deadline: 9)).reason.ends_with(
    "No machine can make it, since the longest chain alone takes 10 min. "
      + "With the cap on “A”, the longest chain takes 30 min."
  )
  expect recommendation(capped_links(cap: 3, gb: 20, deadline: 29)).reason.ends_with(
    "With 20 GB of memory, even a core for every job is too slow {for_this_order} "
      + "With the cap on “A”, the longest chain takes 20 min."
  )
}

test "a machine isn't called short of cores if safe settings are in time on it" {
  rows = [
    Row { name: "A", jobs: 4, minutes: 1, gb: 1 },
    Row { name: "B", jobs: 2, minutes: 1, gb: 2 },
    Row { name: "C", jobs: 2, minutes: 1, gb: 4 },
  ]
  expect recommendation(forecast_for(rows, cores: 3, gb: 7, deadline: 3)) == Finding {
    answer: "Run 5 jobs at once",
    reason: "That's the fewest that meet the deadline of 3 min without more caps, and the rebuild takes 3 min. "
      + "That's 2 cores more than you have. "
      + "The safe settings do meet it on this machine, since caps can make a build quicker.",
  }
}

test "a machine's best time is only given for its own caps, if late safe settings are quicker" {
  rows = [
    Row { name: "A", jobs: 3, minutes: 3, gb: 0 },
    Row { name: "B", jobs: 5, minutes: 1, gb: 3 },
    Row { name: "C", jobs: 6, minutes: 1, gb: 1 },
  ]
  forecast = forecast_for(rows, cores: 4, gb: 7, deadline: 4)
  expect safe_outcome(forecast).contains("It takes 5 min")
  expect recommendation(forecast).reason
    .ends_with("This machine is 1 core short, and takes 6 min at best without more caps.")
}

// The deadline is the quickest safe time, so the safe settings always meet it.
test "the recommendation never contradicts the safe settings" (
  sketches: List<Sketch>,
  cores: Small,
  spare: Small,
) {
  (stages, memory) = (sketched_with_caps(sketches), 4 + spare)
  deadline = forecast_of(stages, cores, memory, 0).quickest_safe(:as_it_is).finish
  forecast = forecast_of(stages, cores, memory, deadline)
  (advice, recommended) = (recommendation(forecast), forecast.recommended()?.cores else 65)
  expect "{advice.answer} {advice.reason}".contains("without more caps")
    == (recommended > forecast.safe_settings().count)
  expect advice.reason.ends_with(settings_meet_it) == (recommended > cores)
}

// The deadline is what some other order takes on this machine, so ruling it out is always wrong.
test "a deadline that another order would meet isn't ruled out" (
  sketches: List<Sketch>,
  cores: Small,
  spare: Small,
) {
  (stages, memory) = (sketched_with_caps(sketches), 4 + spare)
  deadline = times_in_other_orders(stages, cores, memory).min() else never
  forecast = forecast_of(stages, cores, memory, deadline)
  reason = recommendation(forecast).reason
  expect not reason.contains("No machine can")
  if reason.contains("of memory") {
    expect reason.contains("this page's own order")
      and reason.contains("Another order or other caps might")
  }
}
