import test_tabs { BrowserTab, css, open_tab }
import ./examples { Example }
import ./page {
  enter, machine_and_deadline, open_copied_link, open_on_a_phone, open_with, settle, switch_to,
}
import ./plan { Plan }
import ./samples { Row, many_jobs, plan_of }
import ./units { gigabyte }

with test_tabs

// The mouse goes down and up in one place, whatever the page does in between.
fn press_where_it_is(tab: BrowserTab, button: Str) {
  tab.hover(button)
  tab.pointer_down()
  tab.pointer_up()
  settle(tab)
}

fn caps_of(tab: BrowserTab) -> List<Text> {
  ["Rust crates", "Compile C++", "Link"].map(name => tab.value("Cap for {name}"))
}

test "caps that are asked for straight after typing are those for what was typed" {
  tab = open_tab("/")
  tab.resize(1366, 768)
  tab.type("Set aside", "4")
  press_where_it_is(tab, "Put these caps in the plan")
  expect tab.value("Set aside") == "4" and caps_of(tab) == ["2", "12", "2"]
  tab.click("Undo")
  expect tab.value("Set aside") == "4" and caps_of(tab) == ["", "", ""]
}

test "a machine can be tried straight after typing" {
  tab = open_tab("/")
  tab.resize(1366, 768)
  tab.type("Deadline", "60")
  press_where_it_is(tab, css("[data-upgrade=memory] button"))
  expect machine_and_deadline(tab) == "24 cores, 64 GB, 60 min"
}

type Pointer = mouse | finger

fn start_typing(tab: BrowserTab, plan: Plan, field: Str, text: Str) {
  switch_to(tab, Example.blank.plan())
  switch_to(tab, plan)
  if tab.count("Jobs at once") == 1 { tab.type("Jobs at once", "3") }
  tab.type(field, text)
}

// What's saved and drawn after the press, and what's saved after one Undo.
fn effect_of_pressing(tab: BrowserTab, button: Str, pointer: Pointer) -> List<Text> {
  if tab.count(button) == 1 {
    match pointer {
      :mouse => press_where_it_is(tab, button)
      :finger => tab.tap(button)
    }

    settle(tab)
  }

  var seen = tab.texts(css("#timeline h2, details[open] summary"))
  seen.push(tab.stored(:local, "plan") else "")
  if not tab.is_disabled("Undo") { tab.click("Undo") }
  seen + [tab.stored(:local, "plan") else ""]
}

// Each button does the same straight after each entry as it does after Enter and a wait.
fn expect_as_if_entered(plan: Plan, entries: [(Str, Str)], buttons: [Text]) {
  pointer = each(Pointer.mouse, Pointer.finger)
  tab = if pointer == :finger { open_on_a_phone() } else { open_tab("/") }
  for (field, text) in entries {
    for button in buttons {
      start_typing(tab, plan, field, text)
      tab.press("enter")
      settle(tab)
      expected = effect_of_pressing(tab, button, pointer)
      start_typing(tab, plan, field, text)
      expect (field, text, button, effect_of_pressing(tab, button, pointer))
        == (field, text, button, expected)
    }
  }
}

const try_it: List<Text> =
  ["cores", "memory", "both"].map(name => css("[data-upgrade={name}] button"))

// These entries move the buttons, change what they offer, or take them away.
test "any press straight after typing does what it would after Enter and a wait" {
  set_time_limit(5m)
  expect_as_if_entered(
    Example.browser.plan(),
    [each(("Memory", "28"), ("Deadline", "60"), ("GB each for Link", "33"))],
    try_it + [css(".safe button"), css("#timeline button"), "Remove Configure"],
  )
}

test "a press straight after an entry that's turned down does what it would after Enter" {
  expect_as_if_entered(Example.browser.plan(), [("Cores", "many")], [css(".safe button")])
}

test "a press on the offer of more memory straight after typing does what it would after Enter" {
  set_time_limit(5m)
  var plan = Example.browser.plan()
  plan.apply(:memory(2 * gigabyte))
  expect_as_if_entered(
    plan,
    [("Memory", "8"), ("Set aside", "4"), ("Memory", "96")],
    [css(".answer button")],
  )
}

test "a press straight after typing waits for an answer that has to come from the worker" {
  set_time_limit(5m)
  rows = [
    Row { name: "Compile", jobs: 20_000, minutes: 0.01, gb: 0.01 },
    Row { name: "Link", jobs: 6, minutes: 10, gb: 12, waits_for: ["Compile"] },
  ]
  plan = plan_of(rows, cores: 16, gb: 32, deadline: 50)
  expect_as_if_entered(plan, [("Memory", "40")], [try_it[0], css(".safe button")])
}

test "a press that's waiting for its answer is dropped if the plan changes again" {
  set_time_limit(3m)
  tab = open_with(plan_of(many_jobs, cores: 4, gb: 32, deadline: 600))
  tab.type("Memory", "96")
  tab.hover(css("[data-upgrade=memory] button"))
  tab.pointer_down()
  tab.pointer_up()
  expect tab.is_visible("Trying each count…")
  enter(tab, "Memory", "48")
  settle(tab)
  expect machine_and_deadline(tab) == "4 cores, 48 GB, 600 min"
}

test "a link that's copied straight after typing has what was typed" {
  tab = open_tab("/")
  tab.type("Memory", "28")
  press_where_it_is(tab, "Copy link")
  other = open_copied_link(tab)
  expect other.value("Memory") == "28"
}

test "a press that doesn't move the focus goes by what was typed" {
  tab = open_tab("/")
  tab.type("Memory", "28")
  tab.fire_event(css("[data-upgrade=both] button"), "click")
  expect machine_and_deadline(tab) == "48 cores, 56 GB, 120 min"
}
