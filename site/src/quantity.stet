// The kinds of number that a person types, and what each may be.
import ./plan { max_cores, max_jobs, max_memory, max_minutes }
import ./units { decimal_text, minute, read_hundredths, read_whole }

// `least` and `most` are in hundredths unless the quantity is whole.
pub table Quantity | is_whole: Bool | may_be_empty: Bool | least: Int | most: Int {
  cores            | true           | false              | 1          | max_cores
  jobs             | true           | false              | 1          | max_jobs
  cap              | true           | true               | 1          | max_jobs
  deadline         | true           | false              | 1          | max_minutes
  time             | false          | false              | 1          | max_minutes * minute
  memory           | false          | false              | 0          | max_memory
}

pub fn Quantity.read(self, typed: Str) -> Int? {
  claim if result is some(number) { @least <= number <= @most }

  number = try if @is_whole { read_whole(typed) } else { read_hundredths(typed) }
  if @least <= number <= @most { number } else { none }
}

pub fn Quantity.write(self, number: Int) -> Text {
  if @is_whole { number.with_commas() } else { decimal_text(number) }
}

pub fn Quantity.requirement(self) -> Text {
  range = "from {@write(@least)} to {@write(@most)}"
  number = if @is_whole {
    "a whole number {range}"
  } else {
    "a number {range}, with two decimals at most"
  }

  if @may_be_empty { "{number}, or empty for none" } else { number }
}

test "the ends of each range are accepted, and nothing past them" (quantity: Quantity) {
  for end in [quantity.least, quantity.most] { expect quantity.read(quantity.write(end)) == end }
  expect quantity.read(quantity.write(quantity.most + 1)) is none
  expect (quantity.read("0") is none) == (quantity != :memory)
}
