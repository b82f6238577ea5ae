// The words for a build that can't run, and for a name that can't be used.
part of wording

pub fn too_large(stage: Stage, ram: Ram) -> Text {
  "One job of “{stage.name_for_a_sentence()}” needs {memory_text(stage.memory)}, and the machine has "
    + "{memory_for_jobs(ram, :amount)}."
}

pub fn circle(stages: [Stage], positions: [Size]) -> Text {
  names = positions.map(at => "“{stages[at].name_for_a_sentence()}”")
  if names.size == 1 { return "{names[0]} waits for itself." }
  "{names[0]} waits for {(names[1..] + [names[0]]).join(", which waits for ")}."
}

pub fn refused_name(refusal: NameRefusal) -> Text {
  match refusal {
    :unusable => "A stage needs a name of 1 to {max_name_length} characters."
    :taken(name) => "Another stage is already called “{name}”."
  }
}
