// The tests in wording/ share these helpers.
import ./model
import ./samples { Figure, Row, forecast_for }
import ./units { gigabyte }

const for_this_order =
  "in this page's own order of jobs. Another order or other caps might make it."

fn two_stages(cores: Int, gb: Figure, deadline: Int) -> Forecast {
  rows = [
    Row { name: "A", jobs: 12, minutes: 10, gb: 2 },
    Row { name: "B", jobs: 1, minutes: 5, gb: 1, waits_for: ["A"] },
  ]
  forecast_for(rows, cores, gb, deadline)
}

fn capped_links(cap: Int, gb: Figure, deadline: Int) -> Forecast {
  forecast_for(
    [Row { name: "A", jobs: 6, minutes: 10, gb: 10, cap }],
    cores: 8,
    gb: gb,
    deadline: deadline,
  )
}

// The time that a tool takes if it prefers the stages as they're listed, or the other way round.
fn times_in_other_orders(stages: [Stage], cores: Int, memory: Int) -> List<Int> {
  listed = List.filled_by(stages.size, at => Size(at))
  [listed, listed.reversed()].map(
    order => Int(model.play_in_order(stages, order, cores, memory).size)
  )
}

test "a figure for the memory says so if it's only what's left for jobs" {
  rows = [Row { name: "A", jobs: 12, minutes: 10, gb: 2 }]
  forecast = forecast_for(rows, cores: 4, gb: 12, deadline: 15, set_aside: 4)
  expect recommendation(forecast).reason.ends_with(
    "With 8 GB of memory left for jobs, even a core for every job is too slow {for_this_order}"
  )
  expect limit(forecast).reason
    .starts_with("With cores to spare, the 8 GB left for jobs holds the rebuild to 30 min.")
}

test "each way of naming the memory says that it's what's left, just when some is set aside" {
  (phrase, if_whole, if_left) = each(
    (MemoryPhrase.amount, "32 GB", "28 GB left for jobs"),
    (MemoryPhrase.the_amount, "32 GB", "the 28 GB left for jobs"),
    (MemoryPhrase.amount_of_memory, "32 GB of memory", "28 GB of memory left for jobs"),
    (MemoryPhrase.what_the_machine_has, "the machine has", "the machine has left for jobs"),
  )
  expect memory_for_jobs(Ram { whole: 32 * gigabyte, set_aside: 0 }, phrase) == if_whole
  expect memory_for_jobs(Ram { whole: 32 * gigabyte, set_aside: 4 * gigabyte }, phrase) == if_left
}

test "twice the memory first makes up what the machine lacks of the amount that's set aside" {
  expect with_twice_the_memory(Ram { whole: 16 * gigabyte, set_aside: 24 * gigabyte })
    == "With 32 GB (8 GB for jobs)"
}
