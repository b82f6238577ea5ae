import ../samples { forecast_of, stages_of }
import ../units { gigabyte }

test "a circle is followed all the way round" {
  stages = stages_of([(1, 1, 1, [2]), (1, 1, 1, [1]), (1, 1, 1, [0])])
  expect circle(stages, [0, 2]) == "“A” waits for “C”, which waits for “A”."
  expect circle(stages, [1]) == "“B” waits for itself."
}

const four_gigabytes = Ram { whole: 4 * gigabyte, set_aside: 0 }

fn named(name: Str) -> Stage {
  Stage { id: 0, name, jobs: 1, time: 1, memory: 12 * gigabyte }
}

test "a job that's too large is named, even if its name shows nothing" {
  expect too_large(named("\u{ad}"), four_gigabytes)
    == "One job of “(no name)” needs 12 GB, and the machine has 4 GB."
}

// A browser would draw the rest of the sentence backwards, with 12 as 21.
test "a name can't reverse the figures that follow it" {
  expect too_large(named("Link\u{202e}"), four_gigabytes)
    == "One job of “Link” needs 12 GB, and the machine has 4 GB."
}

table Piece   | text: Str {
  letter      | "a"
  hebrew      | "ק"
  space       | " "
  soft_hyphen | "\u{ad}"
  filler      | "\u{3164}"
  control     | "\u{1}"
  override    | "\u{202e}"
  isolate     | "\u{2067}"
  end_isolate | "\u{2069}"
}

// Right-to-left letters are set apart from the words around them, and nothing else changes
// direction.
fn reads_left_to_right(sentence: Str) -> Bool {
  var depth = 0
  for char in sentence.chars {
    if char == '\u{2068}' { depth += 1 }
    if char == '\u{2069}' { depth -= 1 }
    if depth < 0 or char is '\u{202e}' | '\u{2067}' or (char == 'ק' and depth == 0) { return false }
  }

  depth == 0
}

test "any name can be seen in a sentence, and leaves the rest in order" (pieces: List<Piece>) {
  name = plan.Name.of(pieces.map(piece => Text(piece.text)).join("")) else return
  stages = [named(name), Stage { ..named("B"), id: 1, waits_for: [0] }]
  has_letter = pieces.has(:letter) or pieces.has(:hebrew)
  for sentence in [
    too_large(stages[0], four_gigabytes),
    circle(stages, [0, 1]),
    limit(forecast_of(stages[..1], 1, 12 * gigabyte, 1)).reason,
    limit(forecast_of(stages, 1, 12 * gigabyte, 1)).reason,
    limit(forecast_of([Stage { ..stages[0], jobs: 2, cap: 1 }], 1, 12 * gigabyte, 1)).answer,
  ] {
    expect reads_left_to_right(sentence)
    expect sentence.contains("(no name)") == not has_letter
    expect sentence.contains("ק") == pieces.has(:hebrew)
  }
}
