// A machine's memory, and how much of it jobs may use.

pub type Amount = Int where it >= 0

// `set_aside` is the part that's kept from jobs. It may be more than the machine has.
pub data Ram { whole: Amount, set_aside: Amount }

pub fn Ram.has_set_aside(self) -> Bool { @set_aside > 0 }

pub fn Ram.for_jobs(self) -> Amount {
  claim if @set_aside <= @whole { result + @set_aside == @whole } else { result == 0 }

  max(0, @whole - @set_aside)
}

// A machine that's compared has as much of something as this one, or twice as much.
pub table Scale | factor: Int {
  same          | 1
  twice         | 2
}

// The system needs no more on a larger machine.
pub fn Ram.scaled(self, scale: Scale) -> Ram {
  claim result.whole == if scale == :twice { 2 * @whole } else { @whole }
  claim result.set_aside == @set_aside and result.for_jobs() >= @for_jobs()

  Ram { ..self, whole: scale.factor * @whole }
}

test "jobs get what isn't set aside, and twice the memory doesn't double that part" {
  (set_aside, left, left_of_twice) =
    each((0, 32, 64), (4, 28, 60), (32, 0, 32), (40, 0, 24), (70, 0, 0))
  ram = Ram { whole: 32, set_aside }
  expect ram.for_jobs() == left and ram.scaled(:twice).for_jobs() == left_of_twice
}
