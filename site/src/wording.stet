// Puts the answers into words. This file has the phrases that its parts share.
import ./build { Capping }
import ./chains { Chain }
import ./forecast { Forecast, Lateness, Statement, Upgrade, near_enough_percent }
import ./plan { NameRefusal, Stage, max_name_length }
import ./ram { Ram }
import ./sweep { Trial }
import ./units { keep_figures_whole, memory_text, time_text }

part wording/recommendation
part wording/limit
part wording/safe_settings
part wording/upgrades
part wording/refusals

// A short answer, and the sentences that back it up.
pub data Finding { answer: Text, reason: Text }

pub fn jobs_at_once(count: Int) -> Text {
  if count == 1 { "1 job at a time" } else { "{count} jobs at once" }
}

// The ways in which a sentence can name the memory that jobs may use.
pub type MemoryPhrase = amount | the_amount | amount_of_memory | what_the_machine_has

// If memory is set aside, a figure could be the whole or what's left, so this says which it is.
pub fn memory_for_jobs(ram: Ram, phrase: MemoryPhrase) -> Text {
  amount = memory_text(ram.for_jobs())
  words = match phrase {
    :the_amount if ram.has_set_aside() => "the {amount}"
    :amount | :the_amount => amount
    :amount_of_memory => "{amount} of memory"
    :what_the_machine_has => "the machine has"
  }

  if ram.has_set_aside() { "{words} left for jobs" } else { words }
}

pub fn with_twice_the_memory(ram: Ram) -> Text {
  larger = ram.scaled(:twice)
  whole = "With {memory_text(larger.whole)}"
  if ram.has_set_aside() { "{whole} ({memory_text(larger.for_jobs())} for jobs)" } else { whole }
}

// What to add to a statement so that the safe settings don't contradict it.
pub fn unless_capped(forecast: Forecast, statement: Statement) -> Str {
  if forecast.is_outdone_by_caps(statement) { " without more caps" } else { "" }
}

fn caps_on(stages: [Stage]) -> Text {
  "{if stages.size == 1 { "cap" } else { "caps" }} on {listed(stages)}"
}

fn listed(stages: [Stage]) -> Text {
  names = stages.map(stage => "“{stage.name_for_a_sentence()}”")
  if names.size < 2 { return names.join("") }
  "{names[..names.size - 1].join(", ")} and {names[names.size - 1]}"
}
