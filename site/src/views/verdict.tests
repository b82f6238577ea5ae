import random
import test_tabs { BrowserTab, css, open_tab }
import ../page {
  enter, headline, open_with, open_with_two_stages, safe_outcome, safe_settings, settle, switch_to,
  upgrade_advice,
}
import ../plan { Plan }
import ../samples {
  Row, capped, compile_then_link, drawn_sketches, plan_of, six_links, sketched_with_caps,
}

with test_tabs

// The page leaves the short B until A is over. Make goes down the list, and starts them together.
test "a plain make isn't called safe if its own order would run out of memory" {
  rows = [
    Row { name: "A", jobs: 1, minutes: 10, gb: 20 },
    Row { name: "B", jobs: 1, minutes: 1, gb: 20 },
    Row { name: "C", jobs: 4, minutes: 5, gb: 1 },
  ]
  tab = open_with(plan_of(rows, cores: 2, gb: 32, deadline: 16))
  expect headline(tab) == "Run 2 jobs at once"
  expect tab.texts(css(".how-to-run")) == ["A plain make -j2 could need up to 40 GB."]
}

test "a deadline is missed for want of the memory that's set aside" {
  rows = [Row { name: "Compile", jobs: 24, minutes: 10, gb: 2 }]
  tab = open_with(plan_of(rows, cores: 8, gb: 16, deadline: 30))
  expect headline(tab) == "Run 8 jobs at once" and tab.texts(css(".marker")) == ["8 cores · 30 min"]
  enter(tab, "Set aside", "4")
  expect tab.texts(css(".answer > *")) == [
    "No count meets the deadline",
    "The fastest from 1 to 64 is 6 jobs at once, which takes 40 min and not 30 min. "
      + "With 12 GB of memory left for jobs, even a core for every job is too slow "
      + "in this page's own order of jobs. Another order or other caps might make it.",
  ]
  tab.type("Jobs at once", "8")
  expect tab.texts(css(".marker")) == ["8 cores · 40 min"]

  // These are 240, 60 and 20 of the 320 core-minutes.
  expect tab.texts(css(".shares b")) == ["75%", "19%", "0%", "0%", "6%"]
}

test "a plain make is warned of if it would need the memory that's set aside" {
  rows = [
    Row { name: "Compile", jobs: 40, minutes: 1, gb: 1 },
    Row { name: "Link", jobs: 4, minutes: 10, gb: 8, waits_for: ["Compile"] },
  ]
  tab = open_with(plan_of(rows, cores: 4, gb: 32, deadline: 30))
  expect headline(tab) == "Run 4 jobs at once" and tab.texts(css(".marker")) == ["4 cores · 20 min"]
  expect tab.texts(css(".how-to-run"))
    == ["Memory holds no job back, and make -j4 needs 32 GB at most."]
  enter(tab, "Set aside", "4")
  expect headline(tab) == "Run 4 jobs at once" and tab.texts(css(".marker")) == ["4 cores · 30 min"]
  expect tab.texts(css(".how-to-run"))
    == ["A plain make -j4 could need up to 32 GB, more than the 28 GB left for jobs."]
  expect safe_settings(tab) == [
    "4 jobs at once",
    "Cap “Link” at 3.",
    safe_outcome("30 min", "24 GB"),
  ]
}

test "a plain make is said to ignore caps, and to need more than what's left for jobs" {
  rows = compile_then_link(link_cap: 2)
  tab = open_with(plan_of(rows, cores: 16, gb: 32, deadline: 50, set_aside: 4))
  expect headline(tab) == "Run 8 jobs at once"
  expect tab.texts(css(".how-to-run")) == [
    "A plain make -j8 ignores caps, and could need up to 72 GB, more than the 28 GB left for jobs.",
  ]
}

test "a missed deadline names the memory that's left for jobs, and then the cap" {
  rows = six_links(gb_each: 10, cap: 3)
  tab = open_with(plan_of(rows, cores: 8, gb: 24, deadline: 29, set_aside: 4))
  expect tab.texts(css(".answer > *")) == [
    "No count meets the deadline",
    "The fastest from 1 to 64 is 2 jobs at once, which takes 30 min and not 29 min. "
      + "With 20 GB of memory left for jobs, even a core for every job is too slow "
      + "in this page's own order of jobs. Another order or other caps might make it. "
      + "With the cap on “Link”, the longest chain takes 20 min.",
  ]
}

test "memory is only blamed for the page's own order of jobs" {
  rows = [
    Row { name: "Compile", jobs: 40, minutes: 3, gb: 1 },
    Row { name: "Link", jobs: 16, minutes: 3, gb: 12 },
  ]
  tab = open_with(plan_of(rows, cores: 4, gb: 16, deadline: 50))
  expect headline(tab).starts_with("No count meets the deadline")
  expect tab.texts(css(".answer p"))[0].ends_with(
    "which takes 57 min and not 50 min. "
      + "With 16 GB of memory, even a core for every job is too slow in this page's own order of jobs. "
      + "Another order or other caps might make it."
  )
  enter(tab, "Cap for Compile", "3")
  expect headline(tab) == "Run 4 jobs at once" and tab.texts(css(".marker")) == ["4 cores · 48 min"]
}

test "taking the suggested caps doesn't hide the advice to buy memory" {
  tab = open_tab("/")
  enter(tab, "Set aside", "4")
  settle(tab)
  tab.click("Put these caps in the plan")
  settle(tab)
  expect tab.texts(css("#upgrades .time > b"))
    == ["1 h 57 min", "1 h 55 min", "1 h 57 min", "1 h 53 min"]
  savings = "Twice the cores saves 2 min 30 s, and twice the memory saves 42 min 30 s."
  expect upgrade_advice(tab) == [
    "With your caps kept: More cores, but barely",
    "Twice the cores saves 2 min 30 s, and twice the memory saves nothing.",
    "With no caps: More memory",
    savings,
  ]
  tab.click("Undo")
  settle(tab)
  expect upgrade_advice(tab) == ["More memory", savings]
}

test "a cap that's only as tight as memory doesn't hide the advice to buy memory, which is given once" {
  rows = [
    Row { name: "Compile", jobs: 80, minutes: 1, gb: 1 },
    Row { name: "Link", jobs: 8, minutes: 10, gb: 12, waits_for: ["Compile"] },
  ]
  tab = open_with(plan_of(rows, cores: 16, gb: 16, deadline: 60))
  enter(tab, "Cap for Link", "1")
  savings = "Twice the cores saves nothing, and twice the memory saves 40 min."
  expect upgrade_advice(tab) == [
    "With your caps kept: Only both together",
    "Neither helps alone, but doubling both saves 2 min.",
    "With no caps: More memory",
    savings,
  ]
  enter(tab, "Cap for Link", "8")
  expect upgrade_advice(tab) == ["With your caps kept: More memory", savings]
}

test "the same upgrade is given with no caps too, if it then saves another amount" {
  rows = [Row { name: "Tests", jobs: 24, minutes: 5, gb: 1, cap: 6 }]
  tab = open_with(plan_of(rows, cores: 4, gb: 64, deadline: 60))
  expect upgrade_advice(tab) == [
    "With your caps kept: More cores",
    "Twice the cores saves 10 min, and twice the memory saves nothing.",
    "With no caps: More cores",
    "Twice the cores saves 15 min, and twice the memory saves nothing.",
  ]
}

test "two upgrades that save the same few minutes are both said to barely help" {
  rows = [
    Row { name: "Compile", jobs: 4, minutes: 1, gb: 0 },
    Row { name: "Link", jobs: 2, minutes: 1, gb: 4, waits_for: ["Compile"] },
    Row { name: "Tests", jobs: 1, minutes: 60, gb: 1, waits_for: ["Link"] },
  ]
  tab = open_with(plan_of(rows, cores: 2, gb: 4, deadline: 70))
  expect tab.texts(css("#upgrades .time > b"))
    == ["1 h 4 min", "1 h 3 min", "1 h 3 min", "1 h 2 min"]
  expect upgrade_advice(tab) == ["Either one, but barely", "Doubling cores or memory saves 1 min."]
}

test "whatever the caps, the advice says that it keeps them, and what emptying them would give" {
  set_time_limit(3m)
  tab = open_tab("/")
  var rng = random.new(1), differing = 0
  for _ in 0..30 {
    stages = capped(sketched_with_caps(drawn_sketches(edit rng)), 0, 1 + rng.below(6))
    set_aside = rng.below(5)
    var plan = Plan(stages, 1 + rng.below(6), 5 + set_aside, 1)
    plan.apply(:set_aside(set_aside))
    switch_to(tab, plan)
    with_caps = upgrade_advice(tab)
    for stage in stages { plan.apply(:stage(stage.id, :cap(none))) }
    switch_to(tab, plan)
    [answer, savings] = upgrade_advice(tab) else panic("with no caps there's one piece of advice")
    expect with_caps[0].starts_with("With your caps kept: ")
    if with_caps[..2] == ["With your caps kept: {answer}", savings] {
      expect with_caps.size == 2
    } else {
      expect with_caps[2..] == ["With no caps: {answer}", savings]
      differing += 1
    }
  }

  // Both kinds of plan came up.
  expect 0 < differing < 30
}

test "the recommendation follows the deadline, typed or slid" {
  tab = open_tab("/")
  enter(tab, "Deadline", "111")
  expect headline(tab) == "Run 16 jobs at once"
  enter(tab, "Deadline", "110")
  expect headline(tab) == "Run 17 jobs at once"
  tab.type("Deadline slider", "6")
  expect tab.value("Deadline") == "60" and headline(tab) == "No count up to 64 meets the deadline"
}

test "jobs may use exactly what's left" {
  rows = [Row { name: "Compile", jobs: 24, minutes: 10, gb: 2 }]
  tab = open_with(plan_of(rows, cores: 8, gb: 16, deadline: 40))
  enter(tab, "Set aside", "4")
  expect headline(tab) == "Run 6 jobs at once" and tab.texts(css(".marker")) == ["6 cores · 40 min"]
  expect tab.texts(css(".how-to-run"))
    == ["Memory holds no job back, and make -j6 needs 12 GB at most."]
  enter(tab, "Set aside", "4.01")
  expect headline(tab) == "No count meets the deadline"
  expect tab.texts(css(".marker")) == ["5 cores · 50 min"]
}

test "jobs that need no memory still run if more than all of it is set aside" {
  rows = [Row { name: "Tests", jobs: 4, minutes: 10, gb: 0 }]
  tab = open_with(plan_of(rows, cores: 4, gb: 16, deadline: 20))
  enter(tab, "Set aside", "24")
  expect headline(tab) == "Run 2 jobs at once"
  expect tab.texts(css("#timeline hgroup p"))
    == ["It takes 20 min, and uses at most 0 GB of the 0 GB left for jobs."]
}

test "the verdict's color says whether this machine meets the deadline" {
  tab = open_with_two_stages()
  for (deadline, standing) in [("50", "met"), ("49", "short"), ("39", "missed")] {
    enter(tab, "Deadline", deadline)
    expect tab.attribute(css(".verdict"), "data-standing") == standing
  }
}
