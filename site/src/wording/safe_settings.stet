// The words for the safe settings.
part of wording

// What to do about a stage's cap, given the one that it has.
fn cap_advice(stage: Stage, cap: Int) -> Text {
  match stage.cap {
    some(own) =>
      "Lower the cap on “{stage.name_for_a_sentence()}” from {own.with_commas()} to {cap}."
    none => "Cap “{stage.name_for_a_sentence()}” at {cap}."
  }
}

pub fn suggested_caps(forecast: Forecast) -> List<Text> {
  suggestions = forecast.suggestions()
  var lines = suggestions.map(((stage, cap)) => cap_advice(stage, cap))
  if lines.is_empty() { lines.push("There's no cap to add.") }

  // The settings are only safe with these too.
  kept = forecast.sweep.build.stages.filter(stage => {
    stage.cap is not none and not suggestions.any(((changed, _)) => changed.id == stage.id)
  })

  if not kept.is_empty() { lines.push("Keep your {caps_on(kept)}.") }
  lines
}

pub fn safe_outcome(forecast: Forecast) -> Text {
  settings = forecast.safe_settings()
  outcome = "The rebuild needs {memory_text(settings.caps.memory)} at worst, in whatever order its jobs start. "
    + "It takes {time_text(settings.finish)} in this page's own order, and may take longer in another."
  if forecast.is_safely_in_time() { return outcome }
  "{outcome} These are the quickest found for this machine."
}

pub fn clash(stages: [Stage]) -> Text {
  "{listed(stages)} don't fit side by side, even at one job each, so no caps make "
    + "{jobs_at_once(stages.size)} safe."
}
