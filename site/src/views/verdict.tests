import test_tabs { css }
import ../page { headline, open_with }
import ../plan { Plan }
import ../samples { stages_of }

with test_tabs

// The page leaves the short B until A is over. Make goes down the list, and starts them together.
test "a plain make isn't called safe if its own order would run out of memory" {
  stages = stages_of([(1, 1000, 2000, []), (1, 100, 2000, []), (4, 500, 100, [])])
  tab = open_with(Plan(stages, 2, 3200, 16))
  expect headline(tab) == "Run 2 jobs at once"
  expect tab.texts(css(".how-to-run")) == ["A plain make -j2 could need up to 40 GB."]
}
