// Steps that the page tests share. Their clock starts on March 1, 2027.
import test_tabs { BrowserTab, css }

pub fn place(tab: BrowserTab, from: Str, to: Str) {
  tab.type("From milepost", from)
  tab.type("To milepost", to)
}

pub fn responsible(tab: BrowserTab) -> List<Text> { tab.texts(css(".verdicts h3")) }
