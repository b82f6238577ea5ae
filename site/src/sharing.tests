import test_tabs { css, open_blank_tab, open_tab }
import ./page { enter, headline, open_with_two_stages, settle }

with test_tabs

fn copied_link() -> Text {
  tab = open_with_two_stages()
  enter(tab, "Name of Link", "Lier & “vérifier”")
  tab.click("Copy link")
  expect tab.is_visible("A link to this plan is copied.")
  link = tab.copied() else panic("nothing was copied")
  "/#{link.cut('#').1 else ""}"
}

test "a link opens its plan in another browser, and only once" {
  tab = open_tab(copied_link(), browser: "friend")
  expect headline(tab) == "Run 4 jobs at once" and tab.value("Jobs for Lier & “vérifier”") == "1"
  expect tab.address() == "/"
  enter(tab, "Deadline", "70")
  tab.reload()
  expect headline(tab) == "Run 2 jobs at once"
}

test "a link asks before it replaces someone's own plan" {
  link = copied_link()
  tab = open_tab("/", browser: "friend")
  enter(tab, "Cores", "20")
  tab.visit(link)
  tab.click("Keep mine")
  expect tab.value("Cores") == "20"
  tab.visit(link)
  tab.click("Open it")
  expect tab.value("Cores") == "3"
  tab.click("Undo")
  expect tab.value("Cores") == "20"
}

test "a link that was cut short changes nothing, and says so" {
  link = copied_link()
  tab = open_tab(link.first_bytes(link.size - 12), browser: "friend")
  expect tab.is_visible("That link's plan couldn't be read.")
  expect headline(tab) == "Run 15 jobs at once"
}

test "two stages of one name in a link are told apart" {
  plan = `{"cores":2,"memory":800,"deadline_minutes":9,"stages":[`
    + `{"id":0,"name":"A","jobs":1,"time":100,"memory":100},`
    + `{"id":1,"name":"A","jobs":1,"time":100,"memory":900}]}`
  tab = open_tab("/#plan={codec.base64_url(plan)}")
  expect tab.texts(css(".answer li")) == ["One job of “A 2” needs 9 GB, and the machine has 8 GB."]
  expect tab.value("GB each for A") == "1" and tab.value("GB each for A 2") == "9"
}

test "a wait that a link lists twice is shown once, and one press removes it" {
  plan = `{"cores":2,"memory":800,"deadline_minutes":9,"stages":[`
    + `{"id":0,"name":"A","jobs":1,"time":100,"memory":100},`
    + `{"id":1,"name":"B","jobs":1,"time":100,"memory":100,"waits_for":[0,0]}]}`
  tab = open_tab("/#plan={codec.base64_url(plan)}")
  expect tab.count(css(".chip")) == 1
  tab.click(css(".chip-remove"))
  expect tab.count(css(".chip")) == 0
}

// This is what the page wrote before there were caps.
const earlier_plan = `{"stages":[`
  + `{"id":0,"name":"Compile","jobs":4800,"time":35,"memory":110,"waits_for":[]},`
  + `{"id":1,"name":"Heavy","jobs":40,"time":400,"memory":500,"waits_for":[]},`
  + `{"id":2,"name":"Link","jobs":90,"time":600,"memory":1100,"waits_for":[0,1]}],`
  + `"cores":32,"memory":6400,"deadline_minutes":240}`

test "a link or a save from before there were caps opens with none, and gains safe settings" {
  tab = open_blank_tab()
  if each(true, false) {
    tab.visit("/#plan={codec.base64_url(earlier_plan)}")
  } else {
    tab.store(:local, "plan", earlier_plan)
    tab.visit("/")
  }

  settle(tab)
  for name in ["Compile", "Heavy", "Link"] { expect tab.value("Cap for {name}") == "" }
  expect tab.texts(css(".marker")) == ["14 cores · 4 h"]
  expect tab.texts(css(".how-to-run")) == ["A plain make -j14 could need up to 154 GB."]
  expect tab.texts(css(".safe :is(p, li)")) == [
    "14 jobs at once",
    "Cap “Heavy” at 12.",
    "Cap “Link” at 5.",
    "The rebuild takes 4 h, and needs 62.2 GB at worst, in whatever order its jobs start.",
  ]
  expect tab.texts(css("#upgrades .safe-time > b"))[0] == "2 h 46 min"
}
