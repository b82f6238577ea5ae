import test_tabs { BrowserTab, css, open_tab }
import ./page { enter, machine_and_deadline, open_with, settle }
import ./plan { Plan }
import ./samples { stages_of }

with test_tabs

// The mouse goes down and up in one place, whatever the page does in between.
fn press_where_it_is(tab: BrowserTab, button: Str) {
  tab.hover(button)
  tab.pointer_down()
  tab.pointer_up()
  settle(tab)
}

fn caps_of(tab: BrowserTab) -> List<Text> {
  ["Rust crates", "Compile C++", "Link"].map(name => tab.value("Cap for {name}"))
}

test "caps that are asked for straight after typing are those for what was typed" {
  tab = open_tab("/")
  tab.resize(1366, 768)
  tab.type("Set aside", "4")
  press_where_it_is(tab, "Put these caps in the plan")
  expect tab.value("Set aside") == "4" and caps_of(tab) == ["2", "12", "2"]
  tab.click("Undo")
  expect tab.value("Set aside") == "4" and caps_of(tab) == ["", "", ""]
}

test "a machine can be tried straight after typing" {
  tab = open_tab("/")
  tab.resize(1366, 768)
  tab.type("Deadline", "60")
  press_where_it_is(tab, css("[data-upgrade=memory] button"))
  expect machine_and_deadline(tab) == "24 cores, 64 GB, 60 min"
}

const many_jobs: List<(Int, Int, Int, List<Size>)> = [(50_000, 30, 120, []), (20_000, 20, 100, [])]

test "a machine that's tried during a slow answer doesn't undo the memory that was entered" {
  set_time_limit(3m)
  tab = open_with(Plan(stages_of(many_jobs), 128, 3200, 600))
  enter(tab, "Memory", "96")
  press_where_it_is(tab, css("[data-upgrade=cores] button"))
  expect tab.value("Memory") == "96"
}

test "nor does the memory that was offered for a job that now fits" {
  set_time_limit(3m)
  tab = open_with(Plan(stages_of(many_jobs + [(1, 1000, 1600, [0])]), 128, 800, 600))
  enter(tab, "Memory", "96")
  press_where_it_is(tab, "Give the machine 16 GB")
  expect tab.value("Memory") == "96"
}
