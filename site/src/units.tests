test "numbers are read as people type them" {
  expect read_hundredths("2.5") == 250
  expect read_hundredths(" .05 ") == 5
  expect read_hundredths("3.") == 300
  expect read_hundredths("0,75") == 75
  expect read_hundredths("1,200") == 120_000
  expect read_hundredths("1,200.5") == 120_050
  expect read_whole(" 12,000") == 12_000
}

test "anything else is refused" {
  typed = each("", ".", "abc", "-1", "1.234", "1.2.3", "1e3", "0,125", "9999999999999999999999")
  expect read_hundredths(typed) is none
  expect read_whole(typed) is none
}

expect read_whole("1,5") is none and read_whole("1.5") is none

test "what a field shows reads back the same" (hundredths: u32) {
  expect read_hundredths(decimal_text(hundredths)) == Int(hundredths)
}

test "times are rounded up" {
  expect time_text(0) == "0 min"
  expect time_text(1) == "1 s"
  expect time_text(250) == "2 min 30 s"
  expect time_text(45 * minute) == "45 min"
  expect time_text(hour) == "1 h"
  expect time_text(hour + 1) == "1 h 1 min"
  expect time_text(1500 * hour) == "1,500 h"
}

expect memory_text(150) == "1.5 GB" and memory_text(5) == "0.05 GB"

test "a line can break between figures, but not inside one" {
  kept = keep_figures_whole("With 8 GB, 2 cores take 1 h 5 min. 3 save 2 min 30 s.")
  expect kept.replace("\u{a0}", "_") == "With 8_GB, 2 cores take 1_h_5_min. 3 save 2_min_30_s."
}

fn seconds_shown(text: Str) -> Int {
  text.words().list().chunks(2).list().sum(pair => {
    count = read_whole(pair[0]) else panic("it isn't a number")
    count * match pair[1] {
      "h" => 3600
      "min" => 60
      else => 1
    }
  })
}

test "a build looks late just when it is" (minutes: u16, difference: i8) {
  finish = max(0, Int(minutes) * minute + difference)
  expect (seconds_shown(time_text(finish)) > Int(minutes) * 60) == (difference > 0)
  expect seconds_shown(time_text(Int(minutes) * minute)) == Int(minutes) * 60
}
