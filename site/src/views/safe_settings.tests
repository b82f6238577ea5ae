import test_tabs { css, open_tab }
import ../page { enter, headline, open_copied_link, open_with, safe_outcome, safe_settings, settle }
import ../samples { Row, compile_then_link, plan_of, quicker_with_caps }

with test_tabs

const none_quicker = " These are the quickest found for this machine."

test "the web browser example has safe settings beside its recommendation" {
  tab = open_tab("/")
  expect safe_settings(tab) == [
    "15 jobs at once",
    "Cap “Rust crates” at 7.",
    "Cap “Link” at 2.",
    safe_outcome("1 h 55 min", "31.9 GB"),
  ]
}

test "the web browser example leaves the system what's set aside for it" {
  tab = open_tab("/")
  enter(tab, "Set aside", "4")
  settle(tab)
  expect headline(tab) == "Run 15 jobs at once"
  expect tab.texts(css(".marker")) == ["15 cores · 1 h 59 min"]
  expect safe_settings(tab) == [
    "18 jobs at once",
    "Cap “Rust crates” at 2.",
    "Cap “Compile C++” at 12.",
    "Cap “Link” at 2.",
    safe_outcome("2 h", "26.6 GB"),
  ]
  expect tab.texts(css("[data-upgrade=both] .time > b")) == ["54 min 30 s"]
}

test "the settings follow the deadline and the person's own cap" {
  tab = open_with(plan_of(compile_then_link(), cores: 16, gb: 32, deadline: 50))
  expect safe_settings(tab)
    == ["8 jobs at once", "Cap “Link” at 2.", safe_outcome("50 min", "24 GB")]
  enter(tab, "Deadline", "30")
  expect safe_settings(tab)
    == ["16 jobs at once Late", "Cap “Link” at 2.", safe_outcome("40 min", "24 GB") + none_quicker]
  enter(tab, "Cap for Link", "1")
  enter(tab, "Deadline", "80")
  expect safe_settings(tab) == [
    "8 jobs at once",
    "There's no cap to add.",
    "Keep your cap on “Link”.",
    safe_outcome("1 h 20 min", "12 GB"),
  ]
  enter(tab, "Cap for Link", "4")
  enter(tab, "Deadline", "50")
  expect safe_settings(tab)
    == ["8 jobs at once", "Lower the cap on “Link” from 4 to 2.", safe_outcome("50 min", "24 GB")]
}

test "stages that no cap helps are named, and a build that's refused has no settings" {
  rows = [
    Row { name: "A", jobs: 1, minutes: 10, gb: 20 },
    Row { name: "B", jobs: 1, minutes: 10, gb: 20 },
    Row { name: "C", jobs: 4, minutes: 10, gb: 1 },
  ]
  tab = open_with(plan_of(rows, cores: 4, gb: 32, deadline: 30))
  expect safe_settings(tab) == [
    "1 job at a time Late",
    "There's no cap to add.",
    safe_outcome("1 h", "20 GB") + none_quicker,
    "“A” and “B” don't fit side by side, even at one job each, so no caps make 2 jobs at once safe.",
  ]
  enter(tab, "Memory", "16")
  expect headline(tab) == "Too large to run at all" and tab.count(css(".answer li")) == 2
  expect tab.count(css(".safe")) == 0
}

test "settings that meet a deadline which no count does aren't contradicted" {
  tab = open_with(quicker_with_caps())
  expect safe_settings(tab)
    == ["3 jobs at once", "Cap “B” at 1.", "Cap “C” at 1.", safe_outcome("4 min", "8 GB")]
  expect tab.texts(css(".answer > *")) == [
    "No count meets the deadline without more caps",
    "The fastest from 1 to 64 without more caps is 2 jobs at once, which takes 5 min and not 4 min. "
      + "The safe settings do meet it on this machine, since caps can make a build quicker.",
  ]
  expect tab.attribute(css(".verdict"), "data-standing") == "short"
  expect tab.texts(css(".findings dd.muted"))[..2] == [
    "That takes 5 min without more caps, the best time found with this memory.",
    "With cores to spare, 8 GB holds the rebuild to 5 min without more caps. Its longest chain takes only 2 min.",
  ]
}

test "one press puts the caps in the plan, and one Undo takes them out" {
  tab = open_tab("/")
  tab.click("Put these caps in the plan")
  expect tab.value("Cap for Rust crates") == "7" and tab.value("Cap for Link") == "2"
  expect safe_settings(tab) == [
    "15 jobs at once",
    "There's no cap to add.",
    "Keep your caps on “Rust crates” and “Link”.",
    safe_outcome("1 h 55 min", "31.9 GB"),
  ]
  tab.click("Undo")
  expect tab.value("Cap for Rust crates") == "" and tab.value("Cap for Link") == ""
  expect tab.is_disabled("Undo")
}

test "a cap that was put in is saved and linked, and a plain make still ignores it" {
  tab = open_with(plan_of(compile_then_link(), cores: 16, gb: 32, deadline: 50))
  tab.click("Put this cap in the plan")
  expect tab.count(css(".safe button")) == 0
  expect tab.texts(css(".how-to-run"))
    == ["A plain make -j8 ignores caps, and could need up to 72 GB."]
  tab.reload()
  expect tab.value("Cap for Link") == "2"
  tab.click("Copy link")
  other = open_copied_link(tab)
  expect other.value("Cap for Link") == "2" and other.value("Cap for Compile") == ""
}

// In the order that they're listed, these take 1 h 45 min.
test "only the memory is promised for any order of jobs" {
  rows = [
    Row { name: "Compile", jobs: 180, minutes: 1, gb: 1 },
    Row { name: "Docs", jobs: 1, minutes: 60, gb: 1 },
  ]
  tab = open_with(plan_of(rows, cores: 4, gb: 16, deadline: 60))
  expect safe_settings(tab)
    == ["4 jobs at once", "There's no cap to add.", safe_outcome("1 h", "4 GB")]
}
