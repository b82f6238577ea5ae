// Marks for the axes, and the coordinates that both charts use.
import ./units { hour, minute }

// Charts are drawn in percent of their width and height, so they stretch to fit any screen.
pub fn percent(part: Int, whole: Int) -> F64 { 100.0 * F64(part) / F64(whole) }

pub fn coordinate(value: F64) -> Text { value.to_fixed(2) }

// The smallest round time that cuts `span` into no more than `most` steps.
pub fn time_step(span: Int, most: Int) -> Int {
  require most >= 1

  for step in short_steps {
    if step * most >= span { return step }
  }

  var scale = 10 * hour
  loop {
    for factor in [1, 2, 5] {
      if factor * scale * most >= span { return factor * scale }
    }

    scale *= 10
  }
}

const short_steps: List<Int> = [5, 25, 50]
  + [1, 2, 5, 10, 15, 30].map(minutes => minutes * minute)
  + [1, 2, 3, 5].map(hours => hours * hour)

// The round times from 0 to `span`.
pub fn time_marks(span: Int, most: Int) -> List<Int> {
  step = time_step(span, most)
  List.filled_by(span / step + 1, at => at * step)
}

// The cores whose lanes get a label: the first, and up to six more at even steps.
pub fn core_marks(cores: Int) -> List<Int> {
  var step = 1
  while 6 * step < cores { step *= 2 }
  [1] + List.filled_by(cores / step, at => (at + 1) * step).filter(core => core > 1)
}

expect core_marks(3) == [1, 2, 3] and core_marks(26) == [1, 8, 16, 24]
expect time_marks(116 * minute, 6) == [0, 30 * minute, hour, 90 * minute]
expect time_marks(3 * hour, 3) == [0, hour, 2 * hour, 3 * hour]
expect time_step(1, 6) == 5 and time_step(700 * hour, 6) == 200 * hour
