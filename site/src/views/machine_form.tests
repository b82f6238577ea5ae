import test_tabs { css, open_tab }
import ../page { enter, headline }

with test_tabs

test "the recommendation follows the deadline, typed or slid" {
  tab = open_tab("/")
  enter(tab, "Deadline", "111")
  expect headline(tab) == "Run 16 jobs at once"
  enter(tab, "Deadline", "110")
  expect headline(tab) == "Run 17 jobs at once"
  tab.type("Deadline slider", "6")
  expect tab.value("Deadline") == "60" and headline(tab) == "No count up to 64 meets the deadline"
}

test "a count that's no longer tried gives way to the recommended one" {
  tab = open_tab("/")
  enter(tab, "Cores", "48")
  tab.type("Jobs at once", "100")
  expect tab.texts(css("#timeline h2")) == ["The rebuild with 100 jobs at once"]
  enter(tab, "Cores", "8")
  expect tab.texts(css("#timeline h2")) == ["The rebuild with 15 jobs at once"]
}

test "a number that can't be used is turned down, with the reason" {
  tab = open_tab("/")
  enter(tab, "Cores", each("", "0", "257", "2.5", "many"))
  expect tab.value("Cores") == "24" and headline(tab) == "Run 15 jobs at once"
  expect tab.is_visible("Cores is still 24. It has to be a whole number from 1 to 256.")
}

test "each job that's too large is named, and the page offers enough memory" {
  tab = open_tab("/")
  enter(tab, "Memory", "2")
  expect tab.texts(css(".answer li")) == [
    "One job of “Rust crates” needs 2.5 GB, and the machine has 2 GB.",
    "One job of “Link” needs 12 GB, and the machine has 2 GB.",
  ]
  expect tab.count(css(".chart")) == 0
  tab.click("Give the machine 12 GB")
  expect tab.value("Memory") == "12" and tab.count(css(".chart")) == 2
}
