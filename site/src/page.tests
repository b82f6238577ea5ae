// Steps that the page's tests share.
import json
import test_tabs { BrowserTab, becomes_true, css, open_blank_tab, open_tab }
import ./plan { Plan }
import ./samples { Figure, plan_of, six_links }

pub fn enter(tab: BrowserTab, field: Str, text: Str) {
  tab.type(field, text)
  tab.press("enter")
}

pub fn headline(tab: BrowserTab) -> Text { tab.texts(css(".answer h2")).join(" | ") }

pub fn start_from(tab: BrowserTab, example: Str) {
  tab.click("Start from")
  tab.click(example)
  settle(tab)
}

// A large build takes a few frames to work out.
pub fn settle(tab: BrowserTab) {
  expect becomes_true(30s, () => tab.attribute(css(".results"), "aria-busy") == "false")
}

// Opens the page in a browser that has this plan saved.
pub fn open_with(plan: Plan) -> BrowserTab {
  tab = open_blank_tab()
  tab.store(:local, "plan", json.encode(plan))
  tab.visit("/")
  settle(tab)
  tab
}

// Another tab saves this plan, and this one follows.
pub fn switch_to(tab: BrowserTab, plan: Plan) {
  tab.store(:local, "plan", json.encode(plan))
  settle(tab)
}

// Six links of 10 minutes each, on 8 cores with a deadline of 30 minutes.
pub fn open_with_links(gb_each: Figure, gb: Figure) -> BrowserTab {
  open_with(plan_of(six_links(gb_each), cores: 8, gb: gb, deadline: 30))
}

pub fn add_stage(tab: BrowserTab, name: Str, jobs: Str, minutes: Str, gb: Str) {
  tab.click("Add a stage")
  enter(tab, css(".stage:last-of-type .title input"), name)
  enter(tab, "Jobs for {name}", jobs)
  enter(tab, "Minutes each for {name}", minutes)
  enter(tab, "GB each for {name}", gb)
}

// Types in a plan that's easy to work out by hand. Twelve compiles of 10 minutes and 2 GB come
// before one link of 10 minutes and 1 GB, on 3 cores with 8 GB and a deadline of 40 minutes. Four
// compiles fit at once, so 1, 2, 3 and 4 or more cores take 130, 70, 50 and 40 minutes.
pub fn open_with_two_stages() -> BrowserTab {
  tab = open_tab("/")
  start_from(tab, "A blank plan")
  add_stage(tab, "Compile", jobs: "12", minutes: "10", gb: "2")
  add_stage(tab, "Link", jobs: "1", minutes: "10", gb: "1")
  enter(tab, "Cores", "3")
  enter(tab, "Memory", "8")
  enter(tab, "Deadline", "40")
  tab
}

// The opening example, on a touch screen that's 390 wide.
pub fn open_on_a_phone() -> BrowserTab {
  tab = open_blank_tab()
  tab.add_touch_screen()
  tab.resize(390, 800)
  tab.visit("/")
  tab
}

pub fn machine_and_deadline(tab: BrowserTab) -> Text {
  "{tab.value("Cores")} cores, {tab.value("Memory")} GB, {tab.value("Deadline")} min"
}

// The address in the link that was last copied.
pub fn copied_address(tab: BrowserTab) -> Text {
  link = tab.copied() else panic("nothing was copied")
  "/#{link.cut('#').1 else ""}"
}

// Opens that link in a browser that has nothing saved.
pub fn open_copied_link(tab: BrowserTab) -> BrowserTab {
  open_tab(copied_address(tab), browser: "friend")
}

pub fn safe_settings(tab: BrowserTab) -> List<Text> { tab.texts(css(".safe :is(p, li)")) }

// The sentences that follow the safe settings' caps.
pub fn safe_outcome(time: Str, memory: Str) -> Text {
  "The rebuild needs {memory} at worst, in whatever order its jobs start. "
    + "It takes {time} in this page's own order, and may take longer in another."
}

pub fn upgrade_advice(tab: BrowserTab) -> List<Text> {
  tab.texts(css(".findings > :last-child dd"))
}
