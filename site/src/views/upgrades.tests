import test_tabs { css, open_tab }
import ../page { enter, open_with, open_with_two_stages }
import ../samples { Row, compile_then_link, plan_of, quicker_with_caps }

with test_tabs

test "each machine has its best time and what it saves" {
  tab = open_with_two_stages()
  expect tab.texts(css("#upgrades .name > *")) == [
    "This machine", "3 cores, 8 GB",
    "Twice the cores", "6 cores, 8 GB",
    "Twice the memory", "3 cores, 16 GB",
    "Twice both", "6 cores, 16 GB",
  ]
  expect tab.texts(css("#upgrades .time > *")) == [
    "50 min", "misses the deadline",
    "40 min", "saves 10 min",
    "50 min", "saves nothing", "misses the deadline",
    "30 min", "saves 20 min",
  ]
  expect tab.attribute(css("[data-upgrade=both] .bar"), "style") == "width: 60%;"
  expect tab.texts(css(".findings strong"))[2] == "More cores"
}

test "a saving is worked out from exact times, and rounded by itself" {
  tab = open_tab("/")
  expect tab.texts(css("[data-upgrade=as_it_is] .time > *")) == ["1 h 44 min"]
  expect tab.texts(css("[data-upgrade=memory] .time > *")) == ["1 h 12 min", "saves 32 min 30 s"]
}

test "each machine has its quickest safe time, and keeps the person's caps" {
  tab = open_with(plan_of(compile_then_link(), cores: 16, gb: 32, deadline: 50))
  notice = "Your caps are kept on all four machines."
  expect tab.texts(css("#upgrades .safe-time > b")) == ["40 min", "35 min", "30 min", "25 min"]
  expect not tab.is_visible(notice)
  enter(tab, "Cap for Link", "2")
  enter(tab, "Deadline", "35")
  expect tab.texts(css("#upgrades .safe-time > :not(.muted)"))
    == ["40 min", "misses the deadline", "35 min", "40 min", "misses the deadline", "35 min"]
  expect tab.is_visible(notice)
}

test "a machine isn't simply said to miss a deadline that its safe settings meet" {
  tab = open_with(quicker_with_caps())
  expect tab.texts(css("[data-upgrade=as_it_is] :is(.time, .safe-time) > *"))
    == ["5 min", "misses the deadline without more caps", "4 min", "with safe settings"]
}

test "trying a machine is one step" {
  tab = open_tab("/")
  tab.click("Try it: 48 cores, 64 GB")
  expect tab.value("Cores") == "48" and tab.value("Memory") == "64"
  tab.click("Undo")
  expect tab.value("Cores") == "24" and tab.value("Memory") == "32"
}

test "a machine with more cores than the page takes is compared, but can't be tried" {
  tab = open_with_two_stages()
  enter(tab, "Cores", "200")
  expect tab.count(css("#upgrades li")) == 4 and tab.count(css("#upgrades button")) == 1
}

test "a machine with more memory than the page takes is compared, but can't be tried" {
  tab = open_with(plan_of(compile_then_link(), cores: 16, gb: 50_000.01, deadline: 50))
  expect tab.texts(css("#upgrades .name small")) == [
    "16 cores, 50,000.01 GB",
    "32 cores, 50,000.01 GB",
    "16 cores, 100,000.02 GB",
    "32 cores, 100,000.02 GB",
  ]
  expect tab.texts(css("#upgrades li:has(button) .name b")) == ["Twice the cores"]
}

// Four links fit in 54 GB. Only three would in twice the 22 that's left, and five in the whole 64.
test "the same amount is set aside on each machine, which is labelled by its whole memory" {
  rows = [
    Row { name: "Compile", jobs: 160, minutes: 1, gb: 1 },
    Row { name: "Link", jobs: 8, minutes: 10, gb: 12, waits_for: ["Compile"] },
  ]
  tab = open_with(plan_of(rows, cores: 16, gb: 32, deadline: 90))
  enter(tab, "Set aside", "10")
  times: List<Text> = ["1 h 30 min", "1 h 28 min", "30 min", "25 min"]
  expect tab.texts(css("#upgrades .time > b")) == times
  expect tab.texts(css("#upgrades .safe-time > b")) == times
  expect tab.texts(css("#upgrades .name small"))
    == ["16 cores, 32 GB", "32 cores, 32 GB", "16 cores, 64 GB", "32 cores, 64 GB"]
  expect tab.is_visible("On each of them, 10 GB of the memory is set aside.")
  tab.click("Try it: 16 cores, 64 GB")
  expect tab.value("Memory") == "64" and tab.value("Set aside") == "10"
  expect tab.texts(css("#upgrades .time > b"))[0] == "30 min"
}
