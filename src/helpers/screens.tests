// What scenes read off a case's screen.
import test_tabs { BrowserTab, css }

// The heading, the sentences and the reasons at the head of a result.
pub fn decision_on(tab: BrowserTab) -> List<Text> { tab.texts(css(".decision :is(h2, p)")) }

pub const yes_reasons =
  "Its reasons are that more than half of the sitting judges answered “yes” to:"
