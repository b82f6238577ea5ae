import test_tabs { BrowserTab, css, open_blank_tab, open_tab }
import ./page {
  copied_address, enter, headline, open_with_two_stages, safe_outcome, safe_settings, settle,
}

with test_tabs

fn copied_link() -> Text {
  tab = open_with_two_stages()
  enter(tab, "Name of Link", "Lier & “vérifier”")
  tab.click("Copy link")
  expect tab.is_visible("A link to this plan is copied.")
  copied_address(tab)
}

test "a link opens its plan in another browser, and only once" {
  tab = open_tab(copied_link(), browser: "friend")
  expect headline(tab) == "Run 4 jobs at once" and tab.value("Jobs for Lier & “vérifier”") == "1"
  expect tab.address() == "/"
  enter(tab, "Deadline", "70")
  tab.reload()
  expect headline(tab) == "Run 2 jobs at once"
}

test "a link asks before it replaces someone's own plan" {
  link = copied_link()
  tab = open_tab("/", browser: "friend")
  enter(tab, "Cores", "20")
  tab.visit(link)
  tab.click("Keep mine")
  expect tab.value("Cores") == "20"
  tab.visit(link)
  tab.click("Open it")
  expect tab.value("Cores") == "3"
  tab.click("Undo")
  expect tab.value("Cores") == "20"
}

test "a link that was cut short changes nothing, and says so" {
  link = copied_link()
  tab = open_tab(link.first_bytes(link.size - 12), browser: "friend")
  expect tab.is_visible("That link's plan couldn't be read.")
  expect headline(tab) == "Run 15 jobs at once"
}

test "two stages of one name in a link are told apart" {
  plan = `{"cores":2,"memory":800,"deadline_minutes":9,"stages":[`
    + `{"id":0,"name":"A","jobs":1,"time":100,"memory":100},`
    + `{"id":1,"name":"A","jobs":1,"time":100,"memory":900}]}`
  tab = open_tab("/#plan={codec.base64_url(plan)}")
  expect tab.texts(css(".answer li")) == ["One job of “A 2” needs 9 GB, and the machine has 8 GB."]
  expect tab.value("GB each for A") == "1" and tab.value("GB each for A 2") == "9"
}

test "a wait that a link lists twice is shown once, and one press removes it" {
  plan = `{"cores":2,"memory":800,"deadline_minutes":9,"stages":[`
    + `{"id":0,"name":"A","jobs":1,"time":100,"memory":100},`
    + `{"id":1,"name":"B","jobs":1,"time":100,"memory":100,"waits_for":[0,0]}]}`
  tab = open_tab("/#plan={codec.base64_url(plan)}")
  expect tab.count(css(".chip")) == 1
  tab.click(css(".chip-remove"))
  expect tab.count(css(".chip")) == 0
}

// This is what the page wrote before there were caps.
const earlier_plan = `{"stages":[`
  + `{"id":0,"name":"Compile","jobs":4800,"time":35,"memory":110,"waits_for":[]},`
  + `{"id":1,"name":"Heavy","jobs":40,"time":400,"memory":500,"waits_for":[]},`
  + `{"id":2,"name":"Link","jobs":90,"time":600,"memory":1100,"waits_for":[0,1]}],`
  + `"cores":32,"memory":6400,"deadline_minutes":240}`

fn open_as_link_or_save(written: Str, is_link: Bool) -> BrowserTab {
  tab = open_blank_tab()
  if is_link {
    tab.visit("/#plan={codec.base64_url(written)}")
  } else {
    tab.store(:local, "plan", written)
    tab.visit("/")
  }

  settle(tab)
  tab
}

test "a link or a save from before there were caps opens with none, and gains safe settings" {
  tab = open_as_link_or_save(earlier_plan, each(true, false))
  for name in ["Compile", "Heavy", "Link"] { expect tab.value("Cap for {name}") == "" }
  expect tab.texts(css(".marker")) == ["14 cores · 4 h"]
  expect tab.texts(css(".how-to-run")) == ["A plain make -j14 could need up to 154 GB."]
  expect safe_settings(tab) == [
    "14 jobs at once",
    "Cap “Heavy” at 12.",
    "Cap “Link” at 5.",
    safe_outcome("4 h", "62.2 GB"),
  ]
  expect tab.texts(css("#upgrades .safe-time > b"))[0] == "2 h 46 min"
}

// This is what the page wrote before memory could be set aside, and the answers are those it gave.
const capped_plan = `{"stages":[`
  + `{"id":0,"name":"Configure","jobs":1,"time":300,"memory":50,"waits_for":[]},`
  + `{"id":1,"name":"Bindings","jobs":120,"time":50,"memory":40,"waits_for":[0]},`
  + `{"id":2,"name":"Rust crates","jobs":48,"time":300,"memory":250,"waits_for":[0],"cap":4},`
  + `{"id":3,"name":"Compile C++","jobs":420,"time":250,"memory":180,"waits_for":[1]},`
  + `{"id":4,"name":"Link","jobs":3,"time":900,"memory":1200,"waits_for":[2,3],"cap":1},`
  + `{"id":5,"name":"Tests","jobs":90,"time":150,"memory":80,"waits_for":[4]}],`
  + `"cores":24,"memory":3200,"deadline_minutes":130}`

test "a link or a save from before memory could be set aside keeps its caps and its answers" {
  tab = open_as_link_or_save(capped_plan, each(true, false))
  expect tab.value("Set aside") == "0"
  expect tab.value("Cap for Rust crates") == "4" and tab.value("Cap for Link") == "1"
  expect tab.texts(css(".answer > *")) == [
    "Run 15 jobs at once",
    "That's the fewest that meet the deadline of 2 h 10 min, and the rebuild takes 2 h 3 min. "
      + "This machine has 9 cores to spare.",
    "A plain make -j15 ignores caps, and could need up to 37.5 GB.",
  ]
  expect safe_settings(tab) == [
    "15 jobs at once",
    "There's no cap to add.",
    "Keep your caps on “Rust crates” and “Link”.",
    safe_outcome("2 h 3 min", "29.8 GB"),
  ]
  expect tab.texts(css("#upgrades .time > b"))
    == ["1 h 52 min", "1 h 49 min", "1 h 29 min", "1 h 10 min"]
  expect tab.texts(css("#upgrades .safe-time > b"))
    == ["1 h 51 min", "1 h 48 min", "1 h 29 min", "1 h 10 min"]
}
