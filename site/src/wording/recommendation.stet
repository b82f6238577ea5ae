// The words for the recommended count, a missed deadline and a plain make.
part of wording

const settings_meet_it =
  "The safe settings do meet it on this machine, since caps can make a build quicker."

pub fn recommendation(forecast: Forecast) -> Finding {
  deadline = time_text(forecast.deadline)
  proviso = unless_capped(forecast, :no_fewer_jobs_are_in_time)
  if forecast.recommended() is some(chosen) {
    return Finding {
      answer: "Run {jobs_at_once(chosen.cores)}",
      reason: "That's the fewest that meet the deadline of {deadline}{proviso}, and the rebuild takes "
        + "{time_text(chosen.finish)}. {fit_to_machine(forecast, chosen)}",
    }
  }

  (tried, lateness) = (forecast.sweep.tried(), forecast.why_late())
  counts = if lateness is :chain | :caps | :memory { "count" } else { "count up to {tried}" }
  cause = if forecast.is_safely_in_time() { settings_meet_it } else { why_late(forecast, lateness) }
  fastest = forecast.fastest_within(tried)
  fastest_proviso = unless_capped(forecast, :best_with_this_memory(fastest.finish))
  Finding {
    answer: "No {counts} meets the deadline{proviso}",
    reason: "The fastest from 1 to {tried}{fastest_proviso} is {jobs_at_once(fastest.cores)}, "
      + "which takes {time_text(fastest.finish)} and not {deadline}. {cause}",
  }
}

fn fit_to_machine(forecast: Forecast, chosen: Trial) -> Text {
  spare = forecast.cores - chosen.cores
  if spare == 0 { return "It uses every core of this machine." }
  if spare > 0 {
    return "This machine has {spare.with_noun("core", "cores")} to spare."
  }

  (missing, best) = ((-spare).with_noun("core", "cores"), forecast.finish_with(:as_it_is))
  if forecast.is_safely_in_time() {
    return "That's {missing} more than you have. {settings_meet_it}"
  }

  proviso = unless_capped(forecast, :best_on_this_machine(best))
  "This machine is {missing} short, and takes {time_text(best)} at best{proviso}."
}

fn why_late(forecast: Forecast, lateness: Lateness) -> Text {
  chain = time_text(forecast.chain.time)
  memory = memory_for_jobs(forecast.sweep.ram, :amount_of_memory)
  in_this_order = "in this page's own order of jobs. Another order or other caps might make it."
  caps = what_caps_add(forecast)
  sentences: List<Text?> = match lateness {
    :chain => ["No machine can make it, since the longest chain alone takes {chain}.", caps]
    :caps => [caps, "Without caps the longest takes {chain}."]
    :memory => ["With {memory}, even a core for every job is too slow {in_this_order}", caps]
    :likely_memory => [
      "With {memory}, a core for every job is too slow as well, {in_this_order}",
      "The counts in between weren't tried.",
      caps,
    ]
    :too_few_cores => ["A machine with more cores than that could make it."]
  }

  sentences.filter_map(sentence => sentence).join(" ")
}

// It's none if no cap lengthens the longest chain.
fn what_caps_add(forecast: Forecast) -> Text? {
  stages = forecast.lengthened_by()
  if stages.is_empty() { return none }
  "With the {caps_on(stages)}, the longest chain takes {time_text(forecast.capped_chain.time)}."
}

// A sentence with a command in it, which is drawn as code.
pub data AboutACommand { before: Text, command: Text, after: Text }

// A count alone doesn't keep a real build within memory, so the page says when it wouldn't.
pub fn plain_make(forecast: Forecast, count: Int) -> AboutACommand {
  (command, needed) = ("make -j{count}", memory_text(forecast.unchecked_memory(count)))
  if forecast.fits_unchecked(count) {
    return AboutACommand {
      before: "Memory holds no job back, and",
      command,
      after: "needs {needed} at most.",
    }
  }

  var after = "could need up to {needed}"
  if forecast.has_caps() { after = "ignores caps, and {after}" }
  if forecast.sweep.ram.has_set_aside() {
    after += ", more than {keep_figures_whole(memory_for_jobs(forecast.sweep.ram, :the_amount))}"
  }

  AboutACommand { before: "A plain", command, after: "{after}." }
}
