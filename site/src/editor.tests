import test_tabs { css, open_blank_tab, open_tab, wait }
import ./page { enter, headline, start_from }

with test_tabs

test "the plan is kept through a reload" {
  tab = open_tab("/")
  enter(tab, "Deadline", "111")
  tab.click("Remove Configure")
  tab.reload()
  expect tab.count(css(".stage")) == 5 and headline(tab) == "Run 16 jobs at once"
}

test "changes are undone and redone, by button or by key" {
  tab = open_tab("/")
  expect tab.is_disabled("Undo") and tab.is_disabled("Redo")
  enter(tab, "Jobs for Link", "4")
  tab.click("Remove Link")
  tab.press("ctrl+z")
  expect tab.value("Jobs for Link") == "4"
  tab.click("Undo")
  expect tab.value("Jobs for Link") == "3" and tab.is_disabled("Undo")
  tab.click("Redo")
  expect tab.value("Jobs for Link") == "4"
}

test "one drag of a slider is one step" {
  tab = open_tab("/")
  for stop in ["7", "8", "9"] { tab.type("Memory slider", stop) }
  wait(2s)
  tab.type("Memory slider", "10")
  tab.type("Cores slider", "0")
  for expected in ["128", "96", "32"] {
    tab.click("Undo")
    expect tab.value("Memory") == expected
  }

  expect tab.is_disabled("Undo")
}

test "a change straight after Undo is a step of its own" {
  tab = open_tab("/")
  tab.type("Cores slider", "0")
  tab.click("Undo")
  tab.type("Cores slider", "1")
  expect tab.is_disabled("Redo") and not tab.is_disabled("Undo")
}

test "two tabs share the plan, and neither can undo the other's work" {
  (first, second) = (open_tab("/"), open_tab("/"))
  enter(first, "Jobs for Link", "4")
  enter(second, "Cores", "8")
  expect first.value("Cores") == "8" and second.value("Jobs for Link") == "4"
  expect first.is_disabled("Undo")
}

test "a damaged save gives way to the example" {
  tab = open_blank_tab()
  tab.store(:local, "plan", `{"stages": 7}`)
  tab.visit("/")
  expect headline(tab) == "Run 15 jobs at once"
}

test "the person is told if their save can't be read, and only then" {
  notice = "The plan that was saved in this browser couldn't be read, so this is an example."
  tab = open_tab("/")
  enter(tab, "Cores", "8")
  tab.reload()
  expect not tab.is_visible(notice)
  text = tab.stored(:local, "plan") else panic("nothing was saved")
  damaged = text.replace(`"cores":8`, `"cores":0`)
  tab.store(:local, "plan", damaged)
  tab.reload()
  wait(1m)
  expect tab.is_visible(notice)
  enter(tab, "Cores", "9")
  expect tab.stored(:local, "plan.unread") == damaged
}

test "a save with two stages of one name is kept" {
  tab = open_blank_tab()
  stages = [0, 1].map(id => "\{\"id\":{id}," + `"name":"A","jobs":3,"time":100,"memory":100}`)
  tab.store(
    :local,
    "plan",
    `{"cores":2,"memory":800,"deadline_minutes":3,"stages":[` + stages.join(",") + "]}",
  )
  tab.visit("/")
  expect headline(tab) == "Run 2 jobs at once" and tab.value("Jobs for A 2") == "3"
}

test "each example shows the limit that the menu says it does" {
  tab = open_tab("/")
  start_from(tab, "A compiler bootstrap")
  expect tab.texts(css(".findings strong"))[1] == "A chain of stages"
  start_from(tab, "A kernel")
  expect tab.texts(css(".findings strong"))[0] == "Beyond 64 cores"
  start_from(tab, "A blank plan")
  expect tab.is_visible("Add a stage to see how long the rebuild takes.")
}

test "starting from an example asks first, and can be undone" {
  tab = open_tab("/")
  enter(tab, "Jobs for Link", "4")
  start_from(tab, "A kernel")
  tab.click("Keep mine")
  expect tab.value("Jobs for Link") == "4"
  start_from(tab, "A kernel")
  tab.click("Open it")
  expect tab.value("Jobs for Core") == "2,800"
    and tab.is_visible("Undo brings back the plan that you had.")
  tab.click("Undo")
  expect tab.value("Jobs for Link") == "4"
}

test "a slip in the menu of examples doesn't cost someone their plan" {
  tab = open_tab("/")
  enter(tab, "Jobs for Link", "4")
  start_from(tab, "A kernel")
  tab.reload()
  expect tab.is_visible("683 jobs in all")
}
