import random
import test_tabs { BrowserTab, css }
import ../page { enter, machine_and_deadline, open_on_a_phone }

with test_tabs

// Puts a finger this fraction of the way along a slider, and moves it by so many pixels.
fn swipe(tab: BrowserTab, slider: Str, along: F64, right: F64, down: F64) {
  x = along * tab.bounding_box(slider).width
  tab.finger_down(slider, x, 8.0)
  tab.finger_move(slider, x + right, 8.0 + down)
  tab.finger_up()
}

fn page_top(tab: BrowserTab) -> F64 { tab.bounding_box(css(".page")).y }

test "a swipe up from a slider scrolls the page, and changes nothing" {
  tab = open_on_a_phone()
  swipe(tab, "{each("Cores", "Memory", "Deadline")} slider", 0.9, 0.0, -100.0)
  expect page_top(tab) < 0.0
  expect machine_and_deadline(tab) == "24 cores, 32 GB, 120 min" and tab.is_disabled("Undo")
  tab.reload()
  expect machine_and_deadline(tab) == "24 cores, 32 GB, 120 min"
}

test "a figure between a slider's stops outlasts a swipe from its knob, which can still be dragged" {
  tab = open_on_a_phone()
  enter(tab, "Memory", "28")
  swipe(tab, "Memory slider", 0.4, 0.0, -100.0)
  expect page_top(tab) < 0.0 and tab.value("Memory") == "28"
  swipe(tab, "Memory slider", 0.35, 120.0, 0.0)
  expect tab.value("Memory") == "1,024"
}

const sliders: List<Text> = ["Cores slider", "Memory slider", "Deadline slider", "Jobs at once"]

// The knobs, the figures, the count that's drawn, the save, and what can be undone and redone.
fn state_of(tab: BrowserTab) -> List<Text> {
  sliders.map(slider => tab.value(slider)) + tab.texts(css("#timeline h2")) + [
    machine_and_deadline(tab),
    tab.stored(:local, "plan") else "",
    "{tab.is_disabled("Undo")} {tab.is_disabled("Redo")}",
  ]
}

// A finger seldom goes straight, so each of these wavers first, and then slants.
test "no swipe that scrolls changes anything, from anywhere on any slider" {
  set_time_limit(3m)
  tab = open_on_a_phone()
  expect tab.count(css("input[type=range]")) == sliders.size
  enter(tab, "Memory", "28")
  enter(tab, "Set aside", "1")
  tab.click("Undo")
  before = state_of(tab)
  var rng = random.new(2)
  for _ in 0..6 {
    for slider in sliders {
      x = (0.02 + 0.96 * rng.float()) * tab.bounding_box(slider).width
      tab.finger_down(slider, x, 8.0)
      top = page_top(tab)
      tab.finger_move(slider, x + F64(rng.between(-9, 9)), 8.0)
      down = if top < -100.0 and tab.bounding_box(slider).y < 400.0 { 90.0 } else { -90.0 }
      tab.finger_move(slider, x + F64(rng.between(-25, 25)), 8.0 + down)
      tab.finger_up()
      expect page_top(tab) != top
      expect state_of(tab) == before
    }
  }
}

test "a tap sets a slider, and a sideways drag sets it before the finger is lifted" {
  tab = open_on_a_phone()
  width = tab.bounding_box("Memory slider").width
  tab.finger_down("Memory slider", 2.0, 8.0)
  tab.finger_up()
  expect tab.value("Memory") == "2"
  tab.finger_down("Memory slider", 8.0, 8.0)
  tab.finger_move("Memory slider", width, 12.0)
  expect tab.value("Memory") == "1,024"
  tab.finger_up()
  expect tab.value("Memory") == "1,024" and page_top(tab) == 0.0
}

test "the keys and the mouse still work after a swipe" {
  tab = open_on_a_phone()
  swipe(tab, "Memory slider", 0.9, 0.0, -40.0)
  tab.press_in("Memory slider", "right")
  expect tab.value("Memory") == "48"
  swipe(tab, "Memory slider", 0.9, 0.0, -40.0)
  tab.point_at("Memory slider", 2.0, 8.0)
  tab.pointer_down()
  expect tab.value("Memory") == "2"
  tab.point_at("Memory slider", 200.0, 60.0)
  expect tab.value("Memory") == "1,024"
  tab.pointer_up()
}

test "a finger's drag comes after a figure that was typed with no Enter" {
  tab = open_on_a_phone()
  tab.type("Memory", "28")
  swipe(tab, "Memory slider", 0.4, 0.0, -100.0)
  expect tab.value("Memory") == "28"
  swipe(tab, "Memory slider", 0.4, 120.0, 0.0)
  expect tab.value("Memory") == "1,024"
  tab.type("Memory", "28")
  tab.finger_down("Memory slider", 2.0, 8.0)
  tab.finger_up()
  tab.focus("Cores")
  expect tab.value("Memory") == "2"
  tab.type("Cores", "7")
  swipe(tab, "Memory slider", 0.1, 150.0, 0.0)
  expect machine_and_deadline(tab) == "7 cores, 1,024 GB, 120 min"
}
