import test_tabs { css, open_tab }
import ../examples { Example }
import ../page { enter, headline, open_copied_link, open_with, settle, start_from }
import ../samples { Row, plan_of }

with test_tabs

test "the recommendation follows the deadline, typed or slid" {
  tab = open_tab("/")
  enter(tab, "Deadline", "111")
  expect headline(tab) == "Run 16 jobs at once"
  enter(tab, "Deadline", "110")
  expect headline(tab) == "Run 17 jobs at once"
  tab.type("Deadline slider", "6")
  expect tab.value("Deadline") == "60" and headline(tab) == "No count up to 64 meets the deadline"
}

test "a count that's no longer tried gives way to the recommended one" {
  tab = open_tab("/")
  enter(tab, "Cores", "48")
  tab.type("Jobs at once", "100")
  expect tab.texts(css("#timeline h2")) == ["The rebuild with 100 jobs at once"]
  enter(tab, "Cores", "8")
  expect tab.texts(css("#timeline h2")) == ["The rebuild with 15 jobs at once"]
}

test "a number that can't be used is turned down, with the reason" {
  tab = open_tab("/")
  enter(tab, "Cores", each("", "0", "257", "2.5", "many"))
  expect tab.value("Cores") == "24" and headline(tab) == "Run 15 jobs at once"
  expect tab.is_visible("Cores is still 24. It has to be a whole number from 1 to 256.")
}

test "each job that's too large is named, and the page offers enough memory" {
  tab = open_tab("/")
  enter(tab, "Memory", "2")
  expect tab.texts(css(".answer li")) == [
    "One job of “Rust crates” needs 2.5 GB, and the machine has 2 GB.",
    "One job of “Link” needs 12 GB, and the machine has 2 GB.",
  ]
  expect tab.count(css(".chart")) == 0
  tab.click("Give the machine 12 GB")
  expect tab.value("Memory") == "12" and tab.count(css(".chart")) == 2
}

test "a job is too large for what's left, and the offer covers what's set aside too" {
  tab = open_tab("/")
  enter(tab, "Set aside", "20.01")
  expect tab.texts(css(".answer li"))
    == ["One job of “Link” needs 12 GB, and the machine has 11.99 GB left for jobs."]
  expect tab.attribute("GB each for Link", "aria-invalid") == "true"
  expect tab.attribute(css(".stage .danger"), "data-tip")
    == "One job needs more memory than the machine has left for jobs."
  tab.click("Give the machine 32.01 GB")
  settle(tab)
  expect tab.value("Memory") == "32.01" and tab.value("Set aside") == "20.01"
  expect tab.count(css(".chart")) == 2 and tab.count(css(".stage .danger")) == 0
}

test "no machine is offered that has more memory than the page takes" {
  tab = open_tab("/")
  enter(tab, "Set aside", "99,988")
  expect tab.texts(css(".answer button")) == ["Give the machine 100,000 GB"]
  enter(tab, "Set aside", "99,988.01")
  expect tab.count(css(".answer li")) == 6 and tab.count(css(".answer button")) == 0
}

test "jobs that need no memory still run if more than all of it is set aside" {
  rows = [Row { name: "Tests", jobs: 4, minutes: 10, gb: 0 }]
  tab = open_with(plan_of(rows, cores: 4, gb: 16, deadline: 20))
  enter(tab, "Set aside", "24")
  expect headline(tab) == "Run 2 jobs at once"
  expect tab.texts(css("#timeline hgroup p"))
    == ["It takes 20 min, and uses at most 0 GB of the 0 GB left for jobs."]
}

test "nothing is set aside in an example or a blank plan" {
  tab = open_tab("/")
  expect tab.value("Set aside") == "0" and tab.texts(css("#memory-left")).join("") == ""
  enter(tab, "Set aside", "4")
  start_from(tab, "A blank plan")
  tab.click("Open it")
  expect tab.value("Set aside") == "0"
  expect Example.all.all(example => example.plan().set_aside == 0)
}

test "the page says what's left for jobs, which is never less than nothing" {
  tab = open_tab("/")
  for (field, typed, left) in [
    ("Set aside", "4", "28"),
    ("Memory", "16.5", "12.5"),
    ("Memory", "4", "0"),
    ("Set aside", "100,000", "0"),
  ] {
    enter(tab, field, typed)
    expect tab.texts(css("#memory-left")) == ["{left} GB left for jobs"]
  }
}

test "saying what's left moves nothing, even on a phone" {
  tab = open_tab("/")
  tab.resize(each(360, 1280), 740)
  enter(tab, "Memory", "100,000")
  height = tab.bounding_box(css(".machine-form")).height
  enter(tab, "Set aside", "0.01")
  expect tab.bounding_box(css(".machine-form")).height == height
}

test "an amount to set aside that can't be used is turned down" {
  set_time_limit(2m)
  tab = open_tab("/")
  enter(tab, "Set aside", "2.5")
  enter(tab, "Set aside", each("-1", "0.125", "lots", "", "100,000.01"))
  expect tab.value("Set aside") == "2.5"
  expect tab.is_visible(
    "Set aside is still 2.5. It has to be a number from 0 to 100,000, with two decimals at most."
  )
}

test "each amount that's set aside is a step to undo, and is saved and linked" {
  tab = open_tab("/")
  for typed in ["1", "2.5"] { enter(tab, "Set aside", typed) }
  tab.click("Undo")
  expect tab.value("Set aside") == "1"
  tab.click("Redo")
  tab.reload()
  expect tab.value("Set aside") == "2.5"
  tab.click("Copy link")
  other = open_copied_link(tab)
  expect other.value("Set aside") == "2.5" and other.value("Memory") == "32"
}

test "jobs may use exactly what's left" {
  rows = [Row { name: "Compile", jobs: 24, minutes: 10, gb: 2 }]
  tab = open_with(plan_of(rows, cores: 8, gb: 16, deadline: 40))
  enter(tab, "Set aside", "4")
  expect headline(tab) == "Run 6 jobs at once" and tab.texts(css(".marker")) == ["6 cores · 40 min"]
  expect tab.texts(css(".how-to-run"))
    == ["Memory holds no job back, and make -j6 needs 12 GB at most."]
  enter(tab, "Set aside", "4.01")
  expect headline(tab) == "No count meets the deadline"
  expect tab.texts(css(".marker")) == ["5 cores · 50 min"]
}
