// Puts a forecast into words.
import ./build { Capping }
import ./forecast { Forecast, Lateness, Statement, Upgrade, near_enough_percent }
import ./plan { NameRefusal, Stage, max_name_length }
import ./ram { Ram }
import ./sweep { Trial }
import ./units { keep_figures_whole, memory_text, time_text }

// A short answer, and the sentences that back it up.
pub data Finding { answer: Text, reason: Text }

pub fn jobs_at_once(count: Int) -> Text {
  if count == 1 { "1 job at a time" } else { "{count} jobs at once" }
}

// The ways in which a sentence can name the memory that jobs may use.
pub type MemoryPhrase = amount | the_amount | amount_of_memory | what_the_machine_has

// If memory is set aside, a figure could be the whole or what's left, so this says which it is.
pub fn memory_for_jobs(ram: Ram, phrase: MemoryPhrase) -> Text {
  amount = memory_text(ram.for_jobs())
  words = match phrase {
    :the_amount if ram.has_set_aside() => "the {amount}"
    :amount | :the_amount => amount
    :amount_of_memory => "{amount} of memory"
    :what_the_machine_has => "the machine has"
  }

  if ram.has_set_aside() { "{words} left for jobs" } else { words }
}

pub fn with_twice_the_memory(ram: Ram) -> Text {
  larger = ram.scaled(:twice)
  whole = "With {memory_text(larger.whole)}"
  if ram.has_set_aside() { "{whole} ({memory_text(larger.for_jobs())} for jobs)" } else { whole }
}

const settings_meet_it =
  "The safe settings do meet it on this machine, since caps can make a build quicker."

// What to add to a statement so that the safe settings don't contradict it.
pub fn unless_capped(forecast: Forecast, statement: Statement) -> Str {
  if forecast.is_outdone_by_caps(statement) { " without more caps" } else { "" }
}

pub fn recommendation(forecast: Forecast) -> Finding {
  deadline = time_text(forecast.deadline)
  proviso = unless_capped(forecast, :no_fewer_jobs_are_in_time)
  if forecast.recommended() is some(chosen) {
    return Finding {
      answer: "Run {jobs_at_once(chosen.cores)}",
      reason: "That's the fewest that meet the deadline of {deadline}{proviso}, and the rebuild takes "
        + "{time_text(chosen.finish)}. {fit_to_machine(forecast, chosen)}",
    }
  }

  (tried, lateness) = (forecast.sweep.tried(), forecast.why_late())
  counts = if lateness is :chain | :caps | :memory { "count" } else { "count up to {tried}" }
  cause = if forecast.is_safely_in_time() { settings_meet_it } else { why_late(forecast, lateness) }
  fastest = forecast.fastest_within(tried)
  fastest_proviso = unless_capped(forecast, :best_with_this_memory(fastest.finish))
  Finding {
    answer: "No {counts} meets the deadline{proviso}",
    reason: "The fastest from 1 to {tried}{fastest_proviso} is {jobs_at_once(fastest.cores)}, "
      + "which takes {time_text(fastest.finish)} and not {deadline}. {cause}",
  }
}

fn fit_to_machine(forecast: Forecast, chosen: Trial) -> Text {
  spare = forecast.cores - chosen.cores
  if spare == 0 { return "It uses every core of this machine." }
  if spare > 0 {
    return "This machine has {spare.with_noun("core", "cores")} to spare."
  }

  (missing, best) = ((-spare).with_noun("core", "cores"), forecast.finish_with(:as_it_is))
  if forecast.is_safely_in_time() {
    return "That's {missing} more than you have. {settings_meet_it}"
  }

  proviso = unless_capped(forecast, :best_on_this_machine(best))
  "This machine is {missing} short, and takes {time_text(best)} at best{proviso}."
}

// A sentence with a command in it, which is drawn as code.
pub data AboutACommand { before: Text, command: Text, after: Text }

// A count alone doesn't keep a real build within memory, so the page says when it wouldn't.
pub fn plain_make(forecast: Forecast, count: Int) -> AboutACommand {
  (command, needed) = ("make -j{count}", memory_text(forecast.unchecked_memory(count)))
  if forecast.fits_unchecked(count) {
    return AboutACommand {
      before: "Memory holds no job back, and",
      command,
      after: "needs {needed} at most.",
    }
  }

  var after = "could need up to {needed}"
  if forecast.has_caps() { after = "ignores caps, and {after}" }
  if forecast.sweep.ram.has_set_aside() {
    after += ", more than {keep_figures_whole(memory_for_jobs(forecast.sweep.ram, :the_amount))}"
  }

  AboutACommand { before: "A plain", command, after: "{after}." }
}

// What to do about a stage's cap, given the one that it has.
fn cap_advice(stage: Stage, cap: Int) -> Text {
  match stage.cap {
    some(own) =>
      "Lower the cap on “{stage.name_for_a_sentence()}” from {own.with_commas()} to {cap}."
    none => "Cap “{stage.name_for_a_sentence()}” at {cap}."
  }
}

pub fn suggested_caps(forecast: Forecast) -> List<Text> {
  suggestions = forecast.suggestions()
  var lines = suggestions.map(((stage, cap)) => cap_advice(stage, cap))
  if lines.is_empty() { lines.push("There's no cap to add.") }

  // The settings are only safe with these too.
  kept = forecast.sweep.build.stages.filter(stage => {
    stage.cap is not none and not suggestions.any(((changed, _)) => changed.id == stage.id)
  })

  if not kept.is_empty() { lines.push("Keep your {caps_on(kept)}.") }
  lines
}

pub fn safe_outcome(forecast: Forecast) -> Text {
  settings = forecast.safe_settings()
  outcome = "The rebuild needs {memory_text(settings.caps.memory)} at worst, in whatever order its jobs start. "
    + "It takes {time_text(settings.finish)} in this page's own order, and may take longer in another."
  if forecast.is_safely_in_time() { return outcome }
  "{outcome} These are the quickest found for this machine."
}

pub fn clash(stages: [Stage]) -> Text {
  "{listed(stages)} don't fit side by side, even at one job each, so no caps make "
    + "{jobs_at_once(stages.size)} safe."
}

fn why_late(forecast: Forecast, lateness: Lateness) -> Text {
  chain = time_text(forecast.chain.time)
  memory = memory_for_jobs(forecast.sweep.ram, :amount_of_memory)
  in_this_order = "in this page's own order of jobs. Another order or other caps might make it."
  caps = what_caps_add(forecast)
  sentences: List<Text?> = match lateness {
    :chain => ["No machine can make it, since the longest chain alone takes {chain}.", caps]
    :caps => [caps, "Without caps the longest takes {chain}."]
    :memory => ["With {memory}, even a core for every job is too slow {in_this_order}", caps]
    :likely_memory => [
      "With {memory}, a core for every job is too slow as well, {in_this_order}",
      "The counts in between weren't tried.",
      caps,
    ]
    :too_few_cores => ["A machine with more cores than that could make it."]
  }

  sentences.filter_map(sentence => sentence).join(" ")
}

// It's none if no cap lengthens the longest chain.
fn what_caps_add(forecast: Forecast) -> Text? {
  stages = forecast.lengthened_by()
  if stages.is_empty() { return none }
  "With the {caps_on(stages)}, the longest chain takes {time_text(forecast.capped_chain.time)}."
}

fn caps_on(stages: [Stage]) -> Text {
  "{if stages.size == 1 { "cap" } else { "caps" }} on {listed(stages)}"
}

fn listed(stages: [Stage]) -> Text {
  names = stages.map(stage => "“{stage.name_for_a_sentence()}”")
  if names.size < 2 { return names.join("") }
  "{names[..names.size - 1].join(", ")} and {names[names.size - 1]}"
}

pub fn knee(forecast: Forecast) -> Finding {
  floor = time_text(forecast.floor)
  proviso = unless_capped(forecast, :best_with_this_memory(forecast.floor))
  found = forecast.knee() else return Finding {
    answer: "Beyond {forecast.sweep.tried()} cores",
    reason: "They still help at the last count tried. A core for every job would take {floor}{proviso}.",
  }

  answer = "At {found.cores.with_noun("core", "cores")}"
  if found.finish == forecast.floor {
    return Finding {
      answer,
      reason: "That takes {floor}{proviso}, the best time found with this memory.",
    }
  }

  Finding {
    answer,
    reason: "That takes {time_text(found.finish)}, which is within {near_enough_percent}% of the "
      + "best time found with this memory, {floor}{proviso}.",
  }
}

pub fn limit(forecast: Forecast) -> Finding {
  (longest, capped) = (forecast.limiting_chain(), forecast.lengthened_by())
  stages = longest.positions.map(at => forecast.sweep.build.stages[at])
  (names, time) =
    (stages.map(stage => stage.name_for_a_sentence()).join(" → "), time_text(longest.time))
  with_caps = if capped.is_empty() { "" } else { ", with the {caps_on(capped)}" }
  held =
    "With cores to spare, {memory_for_jobs(forecast.sweep.ram, :the_amount)} holds the rebuild to "
      + "{time_text(forecast.floor)}{unless_capped(forecast, :best_with_this_memory(forecast.floor))}."
  (answer, reason) = match forecast.limit() {
    :memory => ("Memory", "{held} Its longest chain takes only {time}{with_caps}.")
    :memory_and_caps =>
      ("Memory and the {caps_on(capped)}", "{held} {names} takes {time}{with_caps}.")
    :memory_and_chain => ("Memory and a chain", "{held} {names} takes {time}{with_caps}.")
    :caps => (
      "The {caps_on(capped)}",
      "{names} takes at least {time}{with_caps}. Without caps the longest chain takes {time_text(forecast.chain.time)}.",
    )
    :one_job => ("The length of a job", "One job of “{names}” takes {time} on any machine.")
    :chain => ("A chain of stages", "{names} takes at least {time} on any machine{with_caps}.")
  }

  Finding { answer, reason }
}

// The better upgrade, and which caps it's for if the plan has any.
pub data Advice { heading: Text?, finding: Finding }

// Caps that were only taken for want of memory would hide what more of it saves. So the advice with
// no caps is given too, unless it reads the same.
pub fn upgrade_advice(forecast: Forecast) -> List<Advice> {
  kept = better_buy(forecast)
  if not forecast.has_caps() { return [Advice { heading: none, finding: kept }] }
  var advice: List<Advice> = [Advice { heading: "With your caps kept", finding: kept }]
  emptied = better_buy(forecast, capping: :emptied)
  if emptied != kept {
    advice.push(Advice { heading: "With no caps", finding: emptied })
  }

  advice
}

fn better_buy(forecast: Forecast, capping: Capping = :kept) -> Finding {
  (cores, memory) =
    (effect(forecast, :cores, capping: capping), effect(forecast, :memory, capping: capping))
  compared = "Twice the cores {cores}, and twice the memory {memory}."
  is_slight =
    forecast.is_slight(:cores, capping: capping) and forecast.is_slight(:memory, capping: capping)
  barely = if is_slight { ", but barely" } else { "" }
  match forecast.better_buy(capping: capping) {
    :cores => Finding { answer: "More cores{barely}", reason: compared }
    :memory => Finding { answer: "More memory{barely}", reason: compared }
    :either => Finding { answer: "Either one{barely}", reason: "Doubling cores or memory {cores}." }
    :neither => Finding {
      answer: "Neither",
      reason: "Doubling cores, memory or both saves nothing.",
    }
    :only_both => Finding {
      answer: "Only both together",
      reason: "Neither helps alone, but doubling both {effect(forecast, :both, capping: capping)}.",
    }
  }
}

// More memory can cost time, by letting a job start that then gets in a more urgent one's way.
pub fn effect(forecast: Forecast, upgrade: Upgrade, capping: Capping = :kept) -> Text {
  saving = forecast.saving(upgrade, capping: capping)
  if saving == 0 { return "saves nothing" }
  if saving > 0 { "saves {time_text(saving)}" } else { "costs {time_text(-saving)}" }
}

pub fn too_large(stage: Stage, ram: Ram) -> Text {
  "One job of “{stage.name_for_a_sentence()}” needs {memory_text(stage.memory)}, and the machine has "
    + "{memory_for_jobs(ram, :amount)}."
}

pub fn circle(stages: [Stage], positions: [Size]) -> Text {
  names = positions.map(at => "“{stages[at].name_for_a_sentence()}”")
  if names.size == 1 { return "{names[0]} waits for itself." }
  "{names[0]} waits for {(names[1..] + [names[0]]).join(", which waits for ")}."
}

pub fn refused_name(refusal: NameRefusal) -> Text {
  match refusal {
    :unusable => "A stage needs a name of 1 to {max_name_length} characters."
    :taken(name) => "Another stage is already called “{name}”."
  }
}
