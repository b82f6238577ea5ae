// Steps that the page's tests share.
import test_tabs { BrowserTab, css }

pub fn enter(tab: BrowserTab, field: Str, text: Str) {
  tab.type(field, text)
  tab.press("enter")
}

pub fn headline(tab: BrowserTab) -> Text { tab.texts(css(".answer h2")).join(" | ") }
