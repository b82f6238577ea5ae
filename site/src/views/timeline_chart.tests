import test_tabs { BrowserTab, css, open_tab }
import ../page { enter, open_with_two_stages, start_from }

with test_tabs

test "the timeline follows the picked count, and goes back to the recommended one" {
  tab = open_tab("/")
  expect tab.texts(css("#timeline h2")) == ["The rebuild with 15 jobs at once"]
  expect tab.count(css("#timeline button")) == 0
  tab.type("Jobs at once", "1")
  expect tab.texts(css("#timeline hgroup > *")) == [
    "The rebuild with 1 job at a time",
    "It takes 23 h 39 min, and uses at most 12 GB of 32 GB.",
  ]
  tab.click("Back to the recommended 15")
  expect tab.texts(css("#timeline h2")) == ["The rebuild with 15 jobs at once"]
}

test "pointing at a lane says what that core is doing" {
  tab = open_tab("/")
  tab.type("Jobs at once", "24")
  box = tab.bounding_box(css(".lanes"))

  // Halfway through, 17 jobs of 1.8 GB leave no room for an eighteenth.
  tab.point_at(css(".lanes"), box.width / 2.0, box.height * 16.5 / 24.0)
  expect tab.texts(css(".readout b")) == ["Core 17: Compile C++"]
  tab.point_at(css(".lanes"), box.width / 2.0, box.height * 17.5 / 24.0)
  expect tab.texts(css(".readout b")) == ["Core 18: Short of memory"]
  expect tab.texts(css(".readout span"))[1] == "17 running, in 30.6 GB"
  tab.hover(css("h1"))
  expect tab.count(css(".readout")) == 0
}

fn path(tab: BrowserTab, shape: Str) -> Text {
  tab.attribute(css("#timeline {shape}"), "d") else ""
}

test "every job is drawn once, with the idle time and the memory around it" {
  tab = open_with_two_stages()
  tab.type("Jobs at once", "5")
  enter(tab, "Deadline", "30")
  expect path(tab, "path[data-stage='0']").bytes.count(letter => letter == 'z') == 12
  expect path(tab, "path[data-stage='1']") == "M75.00 0H100.00v1H75.00z"
  expect path(tab, "[data-cause=memory] path") == "M0.00 4H50.00v1H0.00z"
  expect path(tab, "[data-cause=waiting] path") == "M50.00 4H75.00v1H50.00z"
  expect path(tab, ".memory path") == "M0 100H0.00V0.00H75.00V87.50H100V100z"
  expect tab.attribute(css("#timeline .deadline"), "style") == "left: 75%;"
  expect tab.texts(css("#timeline .x-axis span")).last() == "40 min"
}

test "with no recommendation, the timeline shows the best that the machine can do" {
  tab = open_with_two_stages()
  enter(tab, "Deadline", "5")
  expect tab.texts(css("#timeline h2")) == ["The rebuild with 3 jobs at once"]
  expect tab.texts(css("#timeline .memory .y-mark")) == ["8 GB", "Memory"]
}

test "the memory line is at what's left for jobs" {
  tab = open_with_two_stages()
  enter(tab, "Memory", "12")
  enter(tab, "Set aside", "4")
  expect tab.texts(css("#timeline hgroup p"))
    == ["It takes 40 min, and uses at most 8 GB of the 8 GB left for jobs."]
  expect tab.texts(css("#timeline .memory .y-mark")) == ["8 GB", "Memory"]
  expect path(tab, ".memory path") == "M0 100H0.00V0.00H75.00V87.50H100V100z"
}

test "a stage keeps its color when another is removed" {
  tab = open_with_two_stages()
  tab.click("Remove Compile")
  expect path(tab, "path[data-stage='1']") == "M0.00 0H100.00v1H0.00z"
  expect tab.attribute(css("#timeline .legend li:first-child i"), "data-stage") == "1"
}

test "another example starts at its own recommendation" {
  tab = open_tab("/")
  tab.type("Jobs at once", "40")
  start_from(tab, "A compiler bootstrap")
  expect tab.texts(css("#timeline h2")) == ["The rebuild with 15 jobs at once"]
}

// Tab goes from the slider, past the button back to the recommended count, to the lanes.
fn tab_to_five_lanes() -> BrowserTab {
  tab = open_with_two_stages()
  tab.type("Jobs at once", "5")
  for _ in 0..2 { tab.press("tab") }
  tab
}

test "the keyboard can read the timeline" {
  tab = tab_to_five_lanes()
  expect tab.texts(css(".readout :is(b, span)"))
    == ["Core 1: Compile", "At 0 min", "4 running, in 8 GB"]
  for key in ["down", "down", "right", "right", "right", "right", "up"] { tab.press(key) }
  expect tab.texts(css(".readout :is(b, span)"))
    == ["Core 2: No jobs left", "At 30 min", "1 running, in 1 GB"]
  tab.press("left")
  expect tab.texts(css(".readout span"))[0] == "At 20 min"
  tab.press("tab")
  expect tab.count(css(".readout")) == 0
}

// The time is left out, since the pointer is in the middle of a stretch and the keys at its start.
fn readout(tab: BrowserTab) -> List<Text> { tab.texts(css(".readout :is(b, span:last-of-type)")) }

test "the keys find out all that the pointer does" {
  set_time_limit(2m)
  tab = tab_to_five_lanes()
  var by_keys = List<List<Text>>(), by_pointer = List<List<Text>>()
  for _ in 0..5 {
    for _ in 0..4 {
      by_keys.push(readout(tab))
      tab.press("right")
    }

    tab.press("home")
    tab.press("down")
  }

  box = tab.bounding_box(css(".lanes"))
  for down in [0.1, 0.3, 0.5, 0.7, 0.9] {
    for across in [0.125, 0.375, 0.625, 0.875] {
      tab.point_at(css(".lanes"), box.width * across, box.height * down)
      by_pointer.push(readout(tab))
    }
  }

  expect by_keys == by_pointer and by_pointer.all(lines => lines.size == 2)
}

test "a count that's no longer tried gives way to the recommended one" {
  tab = open_tab("/")
  enter(tab, "Cores", "48")
  tab.type("Jobs at once", "100")
  expect tab.texts(css("#timeline h2")) == ["The rebuild with 100 jobs at once"]
  enter(tab, "Cores", "8")
  expect tab.texts(css("#timeline h2")) == ["The rebuild with 15 jobs at once"]
}
