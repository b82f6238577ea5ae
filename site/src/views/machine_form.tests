import test_tabs { css, open_tab }
import ../examples { Example }
import ../page { enter, headline, open_copied_link, start_from }

with test_tabs

test "a number that can't be used is turned down, with the reason" {
  tab = open_tab("/")
  enter(tab, "Cores", each("", "0", "257", "2.5", "many"))
  expect tab.value("Cores") == "24" and headline(tab) == "Run 15 jobs at once"
  expect tab.is_visible("Cores is still 24. It has to be a whole number from 1 to 256.")
}

test "nothing is set aside in an example or a blank plan" {
  tab = open_tab("/")
  expect tab.value("Set aside") == "0" and tab.texts(css("#memory-left")).join("") == ""
  enter(tab, "Set aside", "4")
  start_from(tab, "A blank plan")
  tab.click("Open it")
  expect tab.value("Set aside") == "0"
  expect Example.all.all(example => example.plan().set_aside == 0)
}

test "the page says what's left for jobs, which is never less than nothing" {
  tab = open_tab("/")
  for (field, typed, left) in [
    ("Set aside", "4", "28"),
    ("Memory", "16.5", "12.5"),
    ("Memory", "4", "0"),
    ("Set aside", "100,000", "0"),
  ] {
    enter(tab, field, typed)
    expect tab.texts(css("#memory-left")) == ["{left} GB left for jobs"]
  }
}

test "saying what's left moves nothing, even on a phone" {
  tab = open_tab("/")
  tab.resize(each(360, 1280), 740)
  enter(tab, "Memory", "100,000")
  height = tab.bounding_box(css(".machine-form")).height
  enter(tab, "Set aside", "0.01")
  expect tab.bounding_box(css(".machine-form")).height == height
}

test "an amount to set aside that can't be used is turned down" {
  set_time_limit(2m)
  tab = open_tab("/")
  enter(tab, "Set aside", "2.5")
  enter(tab, "Set aside", each("-1", "0.125", "lots", "", "100,000.01"))
  expect tab.value("Set aside") == "2.5"
  expect tab.is_visible(
    "Set aside is still 2.5. It has to be a number from 0 to 100,000, with two decimals at most."
  )
}

test "each amount that's set aside is a step to undo, and is saved and linked" {
  tab = open_tab("/")
  for typed in ["1", "2.5"] { enter(tab, "Set aside", typed) }
  tab.click("Undo")
  expect tab.value("Set aside") == "1"
  tab.click("Redo")
  tab.reload()
  expect tab.value("Set aside") == "2.5"
  tab.click("Copy link")
  other = open_copied_link(tab)
  expect other.value("Set aside") == "2.5" and other.value("Memory") == "32"
}
