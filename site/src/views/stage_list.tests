import test_tabs { BrowserTab, css, open_tab, role }
import ../page { enter, headline, open_with, open_with_links, start_from, upgrade_advice }
import ../samples { Row, plan_of }

with test_tabs

fn waits_of(tab: BrowserTab, stage: Str) -> List<Text> {
  tab.texts(css(".stage[aria-label='{stage}'] .chip"))
    .map(chip => Text(chip.replace("×", "").trim()))
}

// With one core, the rebuild takes the sum of its jobs' times, which is 23 h 39 min at first.
fn one_core_summary(tab: BrowserTab) -> Text {
  tab.type("Jobs at once", "1")
  tab.texts(css("#timeline hgroup p")).join("")
}

test "each of a stage's figures reaches the results" {
  tab = open_tab("/")
  enter(tab, "Jobs for Link", "5")
  enter(tab, "Minutes each for Link", "10.5")
  enter(tab, "GB each for Link", "20,25")
  expect one_core_summary(tab) == "It takes 24 h 5 min, and uses at most 20.25 GB of 32 GB."
  expect tab.is_visible("684 jobs in all")
}

test "a stage is added at the end, ready to be named" {
  tab = open_tab("/")
  tab.click("Add a stage")
  expect tab.is_focused("Name of Stage 7") and waits_of(tab, "Stage 7") == ["Tests"]
  enter(tab, "Name of Stage 7", " Package ")
  expect tab.texts(css("#timeline .legend li"))[6] == "Package"
  expect one_core_summary(tab).starts_with("It takes 23 h 49 min")
  for _ in 0..5 { tab.click("Add a stage") }
  expect tab.is_disabled("A plan can have 12 stages")
}

test "a name that's blank or taken is turned down" {
  tab = open_tab("/")
  enter(tab, "Name of Link", each("  ", "\u{ad}"))
  expect tab.is_visible("A stage needs a name of 1 to 40 characters.")
  enter(tab, "Name of Link", "Tests")
  expect tab.is_visible("Another stage is already called “Tests”.")
  expect tab.value("Name of Link") == "Link"
}

test "a double click removes one stage, and its waits are handed on" {
  tab = open_tab("/")
  tab.double_click("Remove Bindings")
  expect tab.count(css(".stage")) == 5 and waits_of(tab, "Compile C++") == ["Configure"]
  expect one_core_summary(tab).starts_with("It takes 22 h 39 min")
}

test "a circle of waits is named, until one of them is removed" {
  tab = open_tab("/")
  tab.click("What Bindings waits for")
  expect tab.texts(role(:option)) == ["Rust crates", "Compile C++", "Link", "Tests"]
  tab.type("What Bindings waits for", "lin")
  tab.click(role(:option, "Link"))
  expect tab.texts(css(".answer p")) == [
    "“Bindings” waits for “Link”, which waits for “Compile C++”, which waits for “Bindings”. "
      + "Remove one of those waits.",
  ]
  tab.click(css(".stage[aria-label='Bindings'] .chip:nth-of-type(2) .chip-remove"))
  expect headline(tab) == "Run 15 jobs at once"
}

test "a job that's too large is marked where it was typed" {
  tab = open_tab("/")
  enter(tab, "GB each for Link", "32.01")
  expect headline(tab) == "Too large to run at all"
  expect tab.attribute("GB each for Link", "aria-invalid") == "true"
  enter(tab, "GB each for Link", "32")
  expect tab.attribute("GB each for Link", "aria-invalid") == "false"
  expect tab.count(css(".chart")) == 2
}

test "a press on Add a stage isn't lost to the warning that leaving a field brings up" {
  tab = open_with_links(gb_each: 1, gb: 64)
  tab.resize(1280, 900)
  tab.type("Memory", "0")
  tab.click("Add a stage")
  expect tab.count(css(".stage")) == 2 and tab.count(css(".stage .danger")) == 2
}

test "a cap reaches the results, and an empty field removes it" {
  tab = open_with_links(gb_each: 1, gb: 64)
  expect tab.value("Cap for Link") == ""
  enter(tab, "Cap for Link", "2")
  expect headline(tab) == "Run 2 jobs at once" and tab.texts(css(".marker")) == ["2 cores · 30 min"]
  enter(tab, "Deadline", "29")
  expect headline(tab) == "No count meets the deadline"
  enter(tab, "Cap for Link", "")
  expect headline(tab) == "Run 3 jobs at once" and tab.texts(css(".marker")) == ["3 cores · 20 min"]
  tab.click("Undo")
  tab.reload()
  expect tab.value("Cap for Link") == "2"
}

test "a cap that isn't a whole number from 1 to 50,000 is turned down" {
  tab = open_with_links(gb_each: 1, gb: 64)
  requirement = "It has to be a whole number from 1 to 50,000, or empty for none."
  wrong = each("0", "2.5", "50,001")
  enter(tab, "Cap for Link", wrong)
  expect tab.is_visible("Cap for Link is still empty. {requirement}")
  expect tab.value("Cap for Link") == ""
  enter(tab, "Cap for Link", "50000")
  enter(tab, "Cap for Link", wrong)
  expect tab.is_visible("Cap for Link is still 50,000. {requirement}")
  expect tab.value("Cap for Link") == "50,000"
}

test "a field with only spaces empties a cap, but is turned down for a count of jobs" {
  rows = [Row { name: "Tests", jobs: 24, minutes: 5, gb: 1, cap: 2 }]
  tab = open_with(plan_of(rows, cores: 4, gb: 64, deadline: 60))
  savings = "Twice the cores saves 15 min, and twice the memory saves nothing."
  expect upgrade_advice(tab) == [
    "With your caps kept: Neither",
    "Doubling cores, memory or both saves nothing.",
    "With no caps: More cores",
    savings,
  ]
  enter(tab, "Cap for Tests", "  ")
  expect tab.value("Cap for Tests") == "" and not tab.screen().contains("is still")
  expect upgrade_advice(tab) == ["More cores", savings]
  enter(tab, "Jobs for Tests", "  ")
  expect tab.value("Jobs for Tests") == "24" and tab.screen().contains("is still")
  expect tab.is_visible("Jobs for Tests is still 24. It has to be a whole number from 1 to 50,000.")
}

// The hint is covered while it's level with the last button.
fn shows_hint(tab: BrowserTab) -> Bool {
  (hint, last) = (tab.bounding_box(css(".stages .more")), tab.bounding_box(css(".stages footer")))
  hint.y < last.y and hint.y + hint.height <= 768.0
}

test "a wide window says that the stages scroll, until their end is in sight" {
  set_time_limit(2m)
  tab = open_tab("/")
  tab.resize(1366, 768)
  expect shows_hint(tab)
  tab.scroll_by(css(".inputs"), 0, 2000)
  expect not shows_hint(tab)
  start_from(tab, "A blank plan")
  expect not shows_hint(tab)
}
