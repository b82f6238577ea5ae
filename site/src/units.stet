// Times are counted in hundredths of a minute, and memory in hundredths of a gigabyte. Both are
// whole numbers, so no rounding can decide whether a job fits or a deadline is met.

pub const minute = 100
pub const hour = 60 * minute
pub const gigabyte = 100

// Reads a number such as "2.5", ".25" or "1,200" as hundredths. A comma before one or two last
// digits is a decimal mark, and one before three digits separates thousands.
pub fn read_hundredths(typed: Str) -> Int? {
  (whole, fraction) = split_at_decimal_mark(typed.trim())
  if fraction.size > 2 or (whole.is_empty() and fraction.is_empty()) { return none }
  units = if whole.is_empty() { 0 } else { try read_whole(whole) }
  hundredths = try fraction.pad_end(2, '0').parse_digits(10)
  (try units.checked_mul(100)).checked_add(hundredths)
}

fn split_at_decimal_mark(text: Str) -> (Str, Str) {
  if text.cut('.') is (whole, some(fraction)) { return (whole, fraction) }
  if text.cut(',') is (whole, some(fraction)) and fraction.size <= 2 { return (whole, fraction) }
  (text, "")
}

// Reads a number such as "1200" or "1,200".
pub fn read_whole(typed: Str) -> Int? {
  text = typed.trim()
  number = try text.replace(",", "").parse_digits(10)
  if text.has(',') and text != number.with_commas() { return none }
  number
}

// Writes hundredths with no needless zeros, so 250 is "2.5".
pub fn decimal_text(hundredths: Int) -> Text {
  (whole, fraction) = ((hundredths / 100).with_commas(), hundredths % 100)
  if fraction == 0 { return whole }
  if fraction % 10 == 0 { "{whole}.{fraction / 10}" } else { "{whole}.{fraction.zero_pad(2)}" }
}

pub fn memory_text(memory: Int) -> Text { "{decimal_text(memory)} GB" }

// A time is rounded up, to the second or past an hour to the minute. So a build that misses a
// deadline of whole minutes never looks as if it met it.
pub fn time_text(time: Int) -> Text {
  if time == 0 { return "0 min" }
  if time < hour { return two_units((time * 60).ceil_div(minute), "min", "s") }
  two_units(time.ceil_div(minute), "h", "min")
}

fn two_units(count: Int, large_unit: Str, small_unit: Str) -> Text {
  (large, small) = ("{(count / 60).with_commas()} {large_unit}", "{count % 60} {small_unit}")
  if count < 60 { small } else if count % 60 == 0 { large } else { "{large} {small}" }
}

// Puts no-break spaces inside figures such as "1 h 5 min", so that a line can't end in one.
pub fn keep_figures_whole(sentence: Str) -> Text {
  var text = "", previous = ""
  for word in sentence.words() {
    is_joined = is_unit(word) or (previous is "h" | "min" and word[0].is_digit())
    if not text.is_empty() {
      text.add(if is_joined { "\u{a0}" } else { " " })
    }

    text.add(word)
    previous = word
  }

  text
}

fn is_unit(word: Str) -> Bool { word.trim_chars(ascii_set(".,")) is "h" | "min" | "s" | "GB" }
