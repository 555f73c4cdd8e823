// What several scenes read or do on a screen.
import test_tabs { BrowserTab, css }

// The heading, the sentences and the reasons at the head of a result.
pub fn decision_on(tab: BrowserTab) -> List<Text> { tab.texts(css(".decision :is(h2, p)")) }

pub const yes_reasons =
  "Its reasons are that more than half of the sitting judges answered “yes” to:"

// On "Your account".
pub fn enter_name(tab: BrowserTab, name: Str) {
  tab.type("Your name", name)
  tab.click("Change name")
}

pub fn header_name(tab: BrowserTab) -> List<Text> { tab.texts(css(".account .wide-only")) }
