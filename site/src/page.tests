// Steps that the page's tests share.
import test_tabs { BrowserTab, becomes_true, css }

pub fn enter(tab: BrowserTab, field: Str, text: Str) {
  tab.type(field, text)
  tab.press("enter")
}

pub fn headline(tab: BrowserTab) -> Text { tab.texts(css(".answer h2")).join(" | ") }

pub fn start_from(tab: BrowserTab, example: Str) {
  tab.click("Start from")
  tab.click(example)
  settle(tab)
}

// A large build takes a few frames to work out.
pub fn settle(tab: BrowserTab) {
  expect becomes_true(30s, () => tab.attribute(css(".results"), "aria-busy") == "false")
}
