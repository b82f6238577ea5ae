import test_tabs { BrowserTab, css, open_tab }

with test_tabs

fn point_at_count(tab: BrowserTab, count: Int) {
  plot = css("#curve .plot")
  tab.point_at(plot, tab.bounding_box(plot).width * F64(count) / 64.0, 40.0)
}

test "a count is picked with the slider" {
  tab = open_tab("/")
  expect tab.texts(css(".marker")) == ["15 cores · 1 h 56 min"]
  tab.type("Jobs at once", "13")
  expect tab.texts(css(".marker")) == ["13 cores · 2 h 9 min"]
}

test "hovering reads a count, and dragging picks one until the button is let go" {
  tab = open_tab("/")
  point_at_count(tab, 24)
  expect tab.texts(css(".marker")) == ["15 cores · 1 h 56 min", "24 cores · 1 h 44 min"]
  tab.pointer_down()
  point_at_count(tab, 16)
  tab.pointer_up()
  point_at_count(tab, 17)
  expect tab.texts(css(".marker")) == ["16 cores · 1 h 51 min", "17 cores · 1 h 48 min"]
  tab.hover(css("h1"))
  expect tab.texts(css(".marker")) == ["16 cores · 1 h 51 min"]
}
