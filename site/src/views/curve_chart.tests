import test_tabs { BrowserTab, css, open_blank_tab, open_tab }
import ../page { enter, open_with_links, open_with_two_stages }

with test_tabs

fn point_at_count(tab: BrowserTab, count: Int) {
  plot = css("#curve .plot")
  tab.point_at(plot, tab.bounding_box(plot).width * F64(count) / 64.0, 40.0)
}

test "a count is picked with the slider" {
  tab = open_tab("/")
  expect tab.texts(css(".marker")) == ["15 cores · 1 h 56 min"]
  tab.type("Jobs at once", "13")
  expect tab.texts(css(".marker")) == ["13 cores · 2 h 9 min"]
}

test "hovering reads a count, and dragging picks one until the button is let go" {
  tab = open_tab("/")
  point_at_count(tab, 24)
  expect tab.texts(css(".marker")) == ["15 cores · 1 h 56 min", "24 cores · 1 h 44 min"]
  tab.pointer_down()
  point_at_count(tab, 16)
  tab.pointer_up()
  point_at_count(tab, 17)
  expect tab.texts(css(".marker")) == ["16 cores · 1 h 51 min", "17 cores · 1 h 48 min"]
  tab.hover(css("h1"))
  expect tab.texts(css(".marker")) == ["16 cores · 1 h 51 min"]
}

// The point for eight cores, which is an eighth of the way across.
fn eighth_point(tab: BrowserTab, shape: Str) -> Text {
  (tab.attribute(css("#curve {shape}"), "points") else "").words().list()[7]
}

// Eight cores take 40 minutes, which is 16.25 of work, 10 short of memory, 5 waiting and 8.75 with
// no jobs left. With twice the memory they take 30. The chart is 90 minutes high.
test "the layers and lines are at the heights that were worked out by hand" {
  tab = open_with_two_stages()
  expect tab.texts(css("#curve .y-mark")).last() == "1 h 30 min"
  expect eighth_point(tab, "polygon.work") == "12.50,81.94"
  expect eighth_point(tab, "[data-cause=memory] polygon") == "12.50,70.83"
  expect eighth_point(tab, "[data-cause=waiting] polygon") == "12.50,65.28"
  expect eighth_point(tab, "[data-cause=no_jobs] polygon") == "12.50,55.56"
  expect eighth_point(tab, ".finish") == "12.50,55.56"
  expect eighth_point(tab, ".roomy") == "12.50,66.67"
  expect tab.texts(css("#curve .key")) == ["With 16 GB"]
  tab.type("Jobs at once", "5")
  expect tab.texts(css(".shares li")) == [
    "With 5 cores:",
    "Working 65%",
    "Short of memory 10%",
    "Held by a cap 0%",
    "Waiting for a stage 5%",
    "No jobs left 20%",
  ]
}

// One link fits in 5 GB and four in 17, so twice the memory takes 20 minutes. Twice the 5 GB would
// take 30, and the whole 24 GB would take 10.
test "the dashed line and the table's last column keep the same amount set aside" {
  tab = open_with_links(gb_each: 4, gb: 12)
  enter(tab, "Set aside", "7")
  expect tab.texts(css("#curve .y-mark")).last() == "1 h 15 min"
  expect eighth_point(tab, ".finish") == "12.50,20.00"
  expect eighth_point(tab, ".roomy") == "12.50,73.33"
  expect tab.texts(css("#curve .key")) == ["With 24 GB (17 GB for jobs)"]
  tab.click("All 64 counts that were tried")
  expect tab.texts(css("#trials thead th")).last() == "With 24 GB"
  expect tab.texts(css("#trials tbody tr"))[7].ends_with("% 20 min")
}

test "time that's held by a cap is in the legend, the table and the timeline" {
  tab = open_with_links(gb_each: 1, gb: 64)
  enter(tab, "Cap for Link", "2")
  tab.type("Jobs at once", "8")
  expect tab.texts(css(".shares li")) == [
    "With 8 cores:",
    "Working 25%",
    "Short of memory 0%",
    "Held by a cap 25%",
    "Waiting for a stage 0%",
    "No jobs left 50%",
  ]
  tab.focus(css("#timeline .lanes"))
  for _ in 0..2 { tab.press("down") }
  expect tab.texts(css(".readout b")) == ["Core 3: Held by a cap"]
  tab.click("All 64 counts that were tried")
  expect tab.texts(css("#trials tbody tr"))[7] == "8 30 min 25% 0% 25% 0% 50% 30 min"
}

test "the axis, the machine, the knee and the deadline are in their places" {
  tab = open_with_two_stages()
  enter(tab, "Deadline", "45")
  expect tab.texts(css("#curve .x-axis span")).join(" ") == "8 16 24 32 40 48 56 64"
  expect tab.attribute(css("#curve .machine"), "style") == "left: 4.6875%;"
  expect tab.attribute(css("#curve .knee"), "style") == "left: 6.25%;"
  expect tab.attribute(css("#curve .deadline"), "style") == "bottom: 50%;"
  enter(tab, "Minutes each for Link", "15")
  tab.type("Jobs at once", "8")
  expect tab.attribute(css(".marker"), "style") == "bottom: 50%; left: 12.5%;"
}

test "a tap picks a count, but scrolling over the chart doesn't" {
  tab = open_blank_tab()
  tab.add_touch_screen()
  tab.visit("/")
  plot = css("#curve .plot")
  tab.finger_down(plot, 20.0, 150.0)
  tab.finger_move(plot, 20.0, 50.0)
  tab.finger_up()
  point_at_count(tab, 40)
  expect tab.value("Jobs at once") == "15"
  tab.finger_down(plot, tab.bounding_box(plot).width / 2.0, 150.0)
  tab.finger_up()
  expect tab.value("Jobs at once") == "32"
}
