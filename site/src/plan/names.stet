// All the rules for stages' names. No two names in a plan look alike. The editor refuses a name
// that's taken or shows nothing. A link or a save is never refused for those, so there a repeated
// name is numbered, and one that shows nothing is called "(no name)" in sentences.
part of plan

pub const max_name_length = 40

pub type Name = Text where not it.is_blank() and it.char_count() <= max_name_length

// What a reader sees of a name. A page shows a run of spaces as one, some characters don't show at
// all, and an accented letter looks the same whether it's one character or two. It's never
// none, but claims can only compare text that's built like this if it's optional.
fn look_of(name: Name) -> Text? {
  var look = "", is_after_space = false
  for char in name.chars {
    if char.is_space() {
      is_after_space = true
    } else if not unicode.is_default_ignorable(char) {
      if is_after_space and not look.is_empty() { look.push(' ') }
      look.push_char(char)
      is_after_space = false
    }
  }

  unicode.nfc(look)
}

// A message that names a stage can only mean that one.
spec fn has_distinct_names(stages: [Stage]) -> Bool {
  every later in 0..stages.size {
    every earlier in 0..later { look_of(stages[earlier].name) != look_of(stages[later].name) }
  }
}

fn has_name(stages: [Stage], name: Name, except: Int? = none) -> Bool {
  claim result
    == any stage in stages { stage.id != except and look_of(stage.name) == look_of(name) }

  look = look_of(name)
  for stage in stages {
    if stage.id != except and look_of(stage.name) == look { return true }
  }

  false
}

fn shows_nothing(name: Str) -> Bool {
  name.chars.all(char => {
    is_control = char is '\u{0}'..='\u{1f}' | '\u{7f}'..='\u{9f}'
    is_control or char.is_space() or unicode.is_default_ignorable(char)
  })
}

pub type NameRefusal = unusable | taken(Name)

// The name that was typed for this stage, without the spaces around it.
pub fn Plan.read_name(self, id: StageId, typed: Str) -> Name fails NameRefusal {
  if shows_nothing(typed) { fail NameRefusal.unusable }
  name = Name.of(unicode.trim(typed)) else fail NameRefusal.unusable
  if has_name(@stages, name, except: id) { fail NameRefusal.taken(name) }
  name
}

// The first stage of each name keeps it, and the others are numbered.
fn with_distinct_names(stages: [Stage]) -> List<Stage> {
  claim has_distinct_names(result) and result.size == stages.size
  claim every at, stage in stages { result[at] == Stage { ..stage, name: result[at].name } }
  claim if has_distinct_names(stages) { result == stages }

  var renamed = stages.list()
  for at, stage in stages {
    invariant every other in at..stages.size { renamed[other] == stages[other] }

    if has_name(renamed[..at], stage.name) {
      renamed[at].name = unused_name(renamed, stage.name, 2)
    }
  }

  renamed
}

// The stem and the lowest number, from `first` up, that makes a name which no stage has.
fn unused_name(stages: [Stage], stem: Str, first: Int) -> Name {
  claim every stage in stages { look_of(stage.name) != look_of(result) }

  var number = first
  loop {
    ending = " {number}"
    made = Name.of(stem.first_chars(max(0, max_name_length - ending.size)) + ending)
    if made is some(name) and not has_name(stages, name) { return name }
    number += 1
  }
}

// The name in a form that can be seen, and can't turn the words around it right to left.
pub fn Stage.name_for_a_sentence(self) -> Text {
  if shows_nothing(@name) { return "(no name)" }
  var name = ""
  for char in @name.chars {
    is_direction_control = char is '\u{202a}'..='\u{202e}' | '\u{2066}'..='\u{2069}'
    if not is_direction_control { name.push_char(char) }
  }

  // These two marks keep a name's own direction to itself.
  if name.is_ascii() { name } else { "\u{2068}{name}\u{2069}" }
}
