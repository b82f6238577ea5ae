import test_tabs { css, open_tab }
import ./page {
  add_stage, enter, open_with_two_stages, safe_outcome, safe_settings, settle, start_from,
  upgrade_advice,
}

with test_tabs

// These figures come from a separate simulation of the example, written in another language.
test "the page opens on an example that runs out of memory" {
  tab = open_tab("/")
  expect tab.texts(css(".answer > *")) == [
    "Run 15 jobs at once",
    "That's the fewest that meet the deadline of 2 h, and the rebuild takes 1 h 56 min. "
      + "This machine has 9 cores to spare.",
    "A plain make -j15 could need up to 37.5 GB.",
  ]
  expect tab.texts(css(".findings strong")) == ["At 21 cores", "Memory", "More memory"]
  expect tab.texts(css(".findings dd"))[1]
    == "That takes 1 h 46 min, which is within 5% of the best time found with this memory, 1 h 41 min "
      + "without more caps."
}

test "a plan that's typed in gets the answers that were worked out by hand" {
  tab = open_with_two_stages()
  expect tab.texts(css(".answer > *")) == [
    "Run 4 jobs at once",
    "That's the fewest that meet the deadline of 40 min, and the rebuild takes 40 min. "
      + "This machine is 1 core short, and takes 50 min at best.",
    "Memory holds no job back, and make -j4 needs 8 GB at most.",
  ]
  expect tab.texts(css(".findings dd")) == [
    "At 4 cores",
    "That takes 40 min, the best time found with this memory.",
    "Memory and a chain",
    "With cores to spare, 8 GB holds the rebuild to 40 min. Compile → Link takes 20 min.",
    "More cores",
    "Twice the cores saves 10 min, and twice the memory saves nothing.",
  ]
}

test "the example in README.md works as shown" {
  tab = open_tab("/")
  start_from(tab, "A blank plan")
  expect tab.value("Cores") == "8" and tab.value("Memory") == "16"
  enter(tab, "Deadline", "70")
  add_stage(tab, "Compile", jobs: "120", minutes: "2", gb: "1")
  add_stage(tab, "Link", jobs: "4", minutes: "15", gb: "7")
  expect tab.texts(css(".answer > *")) == [
    "Run 6 jobs at once",
    "That's the fewest that meet the deadline of 1 h 10 min, and the rebuild takes 1 h 10 min. "
      + "This machine has 2 cores to spare.",
    "A plain make -j6 could need up to 28 GB.",
  ]
  expect safe_settings(tab)
    == ["6 jobs at once", "Cap “Link” at 2.", safe_outcome("1 h 10 min", "14 GB")]
  expect tab.texts(css(".findings strong"))[..2] == ["At 14 cores", "Memory"]
  expect upgrade_advice(tab)
    == ["More memory", "Twice the cores saves 14 min, and twice the memory saves 15 min."]
}

test "the page fits a phone" {
  tab = open_tab("/")
  tab.resize(360, 740)
  enter(tab, "Name of Link", "W".repeat(40))
  tab.click("All 64 counts that were tried")
  expect not tab.overflows_horizontally(css("html"))
  enter(tab, "Memory", "1")
  expect not tab.overflows_horizontally(css("html"))
}

test "no run of clicks and keys breaks the page" {
  set_time_limit(3m)
  open_tab("/").run_random_steps(80)
}

// 200 compiles fit at once, so they take 250 rounds. With twice the memory, 256 cores take 196
// rounds, and 512 take 125.
test "the largest figures that can be typed give exact answers" {
  set_time_limit(2m)
  tab = open_with_two_stages()
  enter(tab, "Cores", "256")
  enter(tab, "Deadline", "100,000")
  enter(tab, "Memory", "100,000")
  enter(tab, "GB each for Compile", "500")
  enter(tab, "GB each for Link", "100,000")
  enter(tab, "Minutes each for Compile", "100,000")
  enter(tab, "Jobs for Compile", "50,000")
  settle(tab)
  expect tab.texts(css(".answer > *")) == [
    "No count meets the deadline",
    "The fastest from 1 to 512 is 200 jobs at once, which takes 416,666 h 50 min and not 1,666 h 40 min. "
      + "No machine can make it, since the longest chain alone takes 1,666 h 50 min.",
  ]
  expect tab.texts(css("#upgrades .time > b"))
    == ["416,666 h 50 min", "416,666 h 50 min", "326,666 h 50 min", "208,333 h 30 min"]
}
