import test_tabs { BrowserTab, css, open_tab, wait }
import ./page { enter, headline, open_with_two_stages, settle }

with test_tabs

// 20,000 compiles of 0.01 minutes, four at a time, and then the link, take an hour.
fn open_while_working() -> BrowserTab {
  tab = open_with_two_stages()
  enter(tab, "Minutes each for Compile", "0.01")
  enter(tab, "Jobs for Compile", "20000")
  expect tab.is_visible("Trying each count…")
  tab
}

test "a change that's made while a large build is being worked out is in the answer" {
  set_time_limit(2m)
  tab = open_while_working()
  enter(tab, "Deadline", "60")
  expect tab.value("Deadline") == "60" and tab.is_visible("Trying each count…")
  settle(tab)
  expect headline(tab) == "Run 4 jobs at once" and not tab.is_visible("Trying each count…")
  expect tab.texts(css(".marker")) == ["4 cores · 1 h"]
  expect tab.texts(css(".safe .count")) == ["3 jobs at once Late"]
}

// Two compiles fit in the 4 GB that's left, and six in 12 GB.
test "memory that's set aside while a large build is being worked out is kept from its jobs" {
  set_time_limit(2m)
  tab = open_while_working()
  enter(tab, "Set aside", "4")
  settle(tab)
  expect tab.texts(css("#upgrades .time > b"))
    == ["1 h 50 min", "1 h 50 min", "1 h 17 min", "43 min 21 s"]
}

test "work that's been overtaken never shows its answer" {
  set_time_limit(2m)
  tab = open_while_working()
  enter(tab, "Memory", "1")
  wait(1m)
  expect headline(tab) == "Too large to run at all" and not tab.is_visible("Trying each count…")
}

test "the example that the page opens on doesn't wait for a worker" {
  tab = open_tab("/")
  enter(tab, "Jobs for Link", "4")
  expect tab.attribute(css(".results"), "aria-busy") == "false"
}
