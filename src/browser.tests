// Steps in a page that several files' scenes take.
import test_tabs { BrowserTab, css }

// Only a real browser judges what's in an email field, and asking for a layout moves a test to one.
pub fn in_chromium(tab: BrowserTab) -> BrowserTab {
  _ = tab.bounding_box(css("h1"))
  tab
}

pub fn choose_contact(tab: BrowserTab, name: Str) {
  tab.type("Send to", name)
  tab.click(css("[role=option] span", text: name))
}
