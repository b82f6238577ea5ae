import random
import test_tabs { BrowserTab, css, open_tab }
import ../page { open_with, open_with_two_stages, start_from, switch_to }
import ../plan { Plan }
import ../samples { Figure, Row, plan_of }

with test_tabs

test "the table has each count's time, and where the cores' time goes" {
  tab = open_with_two_stages()
  tab.click("All 64 counts that were tried")
  expect tab.texts(css("#trials tbody tr"))[..6] == [
    "1 Late 2 h 10 min 100% 0% 0% 0% 0% Late 2 h 10 min",
    "2 Late 1 h 10 min 93% 0% 0% 0% 7% Late 1 h 10 min",
    "3 Late 50 min 87% 0% 0% 0% 13% Late 50 min",
    "Recommended 4 40 min 81% 0% 0% 0% 19% 40 min",
    "5 40 min 65% 10% 0% 5% 20% 40 min",
    "6 40 min 54% 17% 0% 8% 21% 30 min",
  ]
}

fn is_anything_cut(tab: BrowserTab) -> Bool {
  tab.overflows_horizontally(css("#trials :is(td, td *, th, th > span, th button span)"))
}

test "the opening example's headings and figures are whole" {
  tab = open_tab("/")
  tab.resize(each(390, 1366, 2560), 800)
  tab.click("All 64 counts that were tried")
  expect tab.texts(css("#trials th"))[1] == "Finishing time"
  expect tab.texts(css("#trials tbody tr"))[7].starts_with("8 Late 3 h 17 min")
  expect not is_anything_cut(tab)
  tab.scroll_by(css("#trials .data-table"), 0.0, 400.0)
  expect tab.is_visible(css("#trials td", text: "Recommended 15")) and not is_anything_cut(tab)
}

test "a time of hundreds of hours is whole" {
  rows = [
    Row { name: "Compile", jobs: 2673, minutes: 10, gb: 1 },
    Row { name: "Link", jobs: 1, minutes: 1, gb: 1, waits_for: ["Compile"] },
  ]
  tab = open_with(plan_of(rows, cores: 4, gb: 16, deadline: 60))
  tab.resize(each(390, 1366, 2560), 800)
  tab.click("All 64 counts that were tried")
  expect tab.texts(css("#trials td"))[1] == "Late 445 h 31 min" and not is_anything_cut(tab)
}

test "the examples' tables need no scrolling sideways at 1366" {
  tab = open_tab("/")
  tab.resize(1366, 768)
  start_from(tab, each("A web browser", "A compiler bootstrap", "A kernel"))
  tab.click(css("#trials summary"))
  for _ in 0..3 {
    expect not tab.overflows_horizontally(css("#trials .data-table")) and not is_anything_cut(tab)
    tab.scroll_by(css("#trials .data-table"), 0.0, 400.0)
  }
}

// The first plan has the largest times and memory that fields take, and the next a count of 500.
test "nothing in the table is cut, whatever the plan and the width" {
  set_time_limit(5m)
  var rng = random.new(5)
  longest = [
    Row { name: "Compile", jobs: 50_000, minutes: 100_000, gb: 0 },
    Row { name: "Link", jobs: 1, minutes: 1, gb: 0, waits_for: ["Compile"] },
  ]
  var plans: List<Plan> = [
    plan_of(longest, cores: 1, gb: 99_999.99, deadline: 1),
    plan_of([Row { name: "Tests", jobs: 500, minutes: 1, gb: 0 }], cores: 256, gb: 1, deadline: 1),
  ]
  for _ in 0..8 {
    (jobs, time) = (1 + rng.below(600), 1 + rng.below(Int(10).pow(rng.between(1, 7))))
    gb = Figure.units(rng.below(Int(10).pow(rng.between(1, 7))))
    row = Row { name: "Tests", jobs, minutes: Figure.units(time), gb: 0 }
    plans.push(plan_of([row], cores: 4, gb: gb, deadline: (time / 20).clamp(1, 100_000)))
  }

  tab = open_tab("/")
  tab.click(css("#trials summary"))
  for plan in plans {
    switch_to(tab, plan)
    for width in [320, rng.between(321, 1365), rng.between(1366, 2560)] {
      tab.resize(width, 800)

      // The last rows are drawn, and then the first again.
      for distance in [100_000.0, -100_000.0] {
        tab.scroll_by(css("#trials .data-table"), 0.0, distance)
        expect not is_anything_cut(tab) and not tab.overflows_horizontally(css("html"))
      }
    }
  }
}
