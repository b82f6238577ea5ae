import test_tabs { css, open_tab }

with test_tabs

// These figures come from a separate simulation of the example, written in another language.
test "the page opens on an example that runs out of memory" {
  tab = open_tab("/")
  expect tab.texts(css(".answer > *")) == [
    "Run 15 jobs at once",
    "make -j15",
    "That's the fewest that meet the deadline of 2 h, and the rebuild takes 1 h 56 min. "
      + "This machine has 9 cores to spare.",
  ]
  expect tab.texts(css(".findings strong"))[..2] == ["At 21 cores", "Memory"]
}
