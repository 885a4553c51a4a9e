// Steps that the page tests share. Their clock starts on March 1, 2027.
import test_tabs { BrowserTab, css }

pub fn place(tab: BrowserTab, from: Str, to: Str) {
  tab.type("From milepost", from)
  tab.type("To milepost", to)
}

pub fn responsible(tab: BrowserTab) -> List<Text> { tab.texts(css(".verdicts h3")) }

// `about` is any words from the question, and `given` is "yes", "no" or "unsure".
pub fn answer(tab: BrowserTab, about: Str, given: Str) {
  tab.click(css(".question[aria-label*='{about}'] .{given} input"))
}

pub fn rule_out_hazards(tab: BrowserTab) {
  for about in ["water", "cutting under", "other way"] { answer(tab, about, "no") }
}

pub fn safety_headline(tab: BrowserTab) -> Text {
  tab.texts(css(".safety h2")).join("").lower_ascii()
}
