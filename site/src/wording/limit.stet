// The words for where cores stop helping, and for the limit.
part of wording

pub fn knee(forecast: Forecast) -> Finding {
  floor = time_text(forecast.floor)
  proviso = unless_capped(forecast, :best_with_this_memory(forecast.floor))
  found = forecast.knee() else return Finding {
    answer: "Beyond {forecast.sweep.tried()} cores",
    reason: "They still help at the last count tried. A core for every job would take {floor}{proviso}.",
  }

  answer = "At {found.cores.with_noun("core", "cores")}"
  if found.finish == forecast.floor {
    return Finding {
      answer,
      reason: "That takes {floor}{proviso}, the best time found with this memory.",
    }
  }

  Finding {
    answer,
    reason: "That takes {time_text(found.finish)}, which is within {near_enough_percent}% of the "
      + "best time found with this memory, {floor}{proviso}.",
  }
}

pub fn limit(forecast: Forecast) -> Finding {
  (longest, capped) = (forecast.limiting_chain(), forecast.lengthened_by())
  (names, time) = (in_a_row(forecast, longest), time_text(longest.time))
  with_caps = if capped.is_empty() { "" } else { ", with the {caps_on(capped)}" }
  held = held_by_memory(forecast)
  (answer, reason) = match forecast.limit() {
    :memory => ("Memory", "{held} Its longest chain takes only {time}{with_caps}.")
    :memory_and_caps =>
      ("Memory and the {caps_on(capped)}", "{held} {names} takes {time}{with_caps}.")
    :memory_and_chain => ("Memory and a chain", "{held} {names} takes {time}{with_caps}.")
    :caps => (
      "The {caps_on(capped)}",
      "{names} takes at least {time}{with_caps}. "
        + "Without caps the longest chain takes {time_text(forecast.chain.time)}.",
    )
    :one_job => ("The length of a job", "One job of “{names}” takes {time} on any machine.")
    :chain => ("A chain of stages", "{names} takes at least {time} on any machine{with_caps}.")
  }

  Finding { answer, reason }
}

fn in_a_row(forecast: Forecast, chain: Chain) -> Text {
  chain.positions.map(at => forecast.sweep.build.stages[at].name_for_a_sentence()).join(" → ")
}

fn held_by_memory(forecast: Forecast) -> Text {
  memory = memory_for_jobs(forecast.sweep.ram, :the_amount)
  proviso = unless_capped(forecast, :best_with_this_memory(forecast.floor))
  "With cores to spare, {memory} holds the rebuild to {time_text(forecast.floor)}{proviso}."
}
