import test_tabs { css }
import ../page { open_with_two_stages }

with test_tabs

test "the table has each count's time, and where the cores' time goes" {
  tab = open_with_two_stages()
  tab.click("All 64 counts that were tried")
  expect tab.texts(css("#trials tbody tr"))[..6] == [
    "1 Late 2 h 10 min 100% 0% 0% 0% 0% Late 2 h 10 min",
    "2 Late 1 h 10 min 93% 0% 0% 0% 7% Late 1 h 10 min",
    "3 Late 50 min 87% 0% 0% 0% 13% Late 50 min",
    "Recommended 4 40 min 81% 0% 0% 0% 19% 40 min",
    "5 40 min 65% 10% 0% 5% 20% 40 min",
    "6 40 min 54% 17% 0% 8% 21% 30 min",
  ]
}
