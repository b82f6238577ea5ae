import test_tabs { BrowserTab, css, open_tab }
import ../page { enter, open_with, settle }
import ../samples { Row, compile_then_link, many_jobs, plan_of }

with test_tabs

test "each job that's too large is named, and the page offers enough memory" {
  tab = open_tab("/")
  enter(tab, "Memory", "2")
  expect tab.texts(css(".answer li")) == [
    "One job of “Rust crates” needs 2.5 GB, and the machine has 2 GB.",
    "One job of “Link” needs 12 GB, and the machine has 2 GB.",
  ]
  expect tab.count(css(".chart")) == 0
  tab.click("Give the machine 12 GB")
  expect tab.value("Memory") == "12" and tab.count(css(".chart")) == 2
}

test "memory that's offered is a step to undo of its own, even straight after an entry" {
  tab = open_tab("/")
  enter(tab, "Memory", "2")
  tab.click("Give the machine 12 GB")
  expect tab.value("Memory") == "12"
  for expected in ["2", "32"] {
    tab.click("Undo")
    expect tab.value("Memory") == expected
  }
}

test "a job is too large for what's left, and the offer covers what's set aside too" {
  tab = open_tab("/")
  enter(tab, "Set aside", "20.01")
  expect tab.texts(css(".answer li"))
    == ["One job of “Link” needs 12 GB, and the machine has 11.99 GB left for jobs."]
  expect tab.attribute("GB each for Link", "aria-invalid") == "true"
  expect tab.attribute(css(".stage .danger"), "data-tip")
    == "One job needs more memory than the machine has left for jobs."
  tab.click("Give the machine 32.01 GB")
  settle(tab)
  expect tab.value("Memory") == "32.01" and tab.value("Set aside") == "20.01"
  expect tab.count(css(".chart")) == 2 and tab.count(css(".stage .danger")) == 0
}

test "no machine is offered that has more memory than the page takes" {
  tab = open_tab("/")
  enter(tab, "Set aside", "99,988")
  expect tab.texts(css(".answer button")) == ["Give the machine 100,000 GB"]
  enter(tab, "Set aside", "99,988.01")
  expect tab.count(css(".answer li")) == 6 and tab.count(css(".answer button")) == 0
}

test "caps for an earlier plan can't be put in while the new one is worked out" {
  set_time_limit(2m)
  tab = open_with(plan_of(compile_then_link(), cores: 16, gb: 32, deadline: 50))
  expect not tab.is_disabled("Put this cap in the plan")
  enter(tab, "Jobs for Compile", "20000")
  expect tab.is_disabled("Put this cap in the plan")
}

fn press_at_once_after_96(tab: BrowserTab, button: Str) {
  tab.hover(button)
  enter(tab, "Memory", "96")
  expect tab.is_visible("Trying each count…") and tab.is_disabled(button)
  tab.pointer_down()
  tab.pointer_up()
  settle(tab)
}

test "a machine that's tried during a slow answer doesn't undo the memory that was entered" {
  set_time_limit(3m)
  tab = open_with(plan_of(many_jobs, cores: 128, gb: 32, deadline: 600))
  press_at_once_after_96(tab, css("[data-upgrade=cores] button"))
  expect tab.value("Memory") == "96"
}

test "memory that was offered for a job that now fits doesn't undo the memory that was entered" {
  set_time_limit(3m)
  link = Row { name: "Link", jobs: 1, minutes: 10, gb: 16, waits_for: ["Compile"] }
  tab = open_with(plan_of(many_jobs + [link], cores: 128, gb: 8, deadline: 600))
  press_at_once_after_96(tab, "Give the machine 16 GB")
  expect tab.value("Memory") == "96"
}
