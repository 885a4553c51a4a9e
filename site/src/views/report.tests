import test_tabs { BrowserTab, css, open_tab }
import ../driving { answer, enter_tree_in_wires, is_told_to_call_911, responsible }

with test_tabs

fn date_it(tab: BrowserTab, day: Str) {
  tab.type("Date found", day)
  tab.press("enter")
}

fn expect_too_soon(tab: BrowserTab) {
  expect tab.texts(css(".correction")) == ["That date hasn't come yet."]
  expect tab.attribute("Date found", "aria-invalid") == "true"
  expect responsible(tab) == [] and tab.count(css(".letter")) == 0
}

test "tomorrow is refused and today accepted, but the spring's answer can still be seen" {
  tab = open_tab("/")
  answer(tab, "Okafor driveway", "no")
  date_it(tab, "2027-03-02")
  expect_too_soon(tab)

  date_it(tab, "2027-03-01")
  expect responsible(tab)
    == ["Harlow County Highways", "Town of Alder", "Disputed: County or Town", "Town of Alder"]
  expect tab.texts(css(".verdicts b"))[1] == "MP 2.380–2.400 · 106 × 10 ft"
  tab.click("See it on Apr 16, 2027")
  expect tab.texts(css(".preview li"))[0]
    == "Harlow County Highways MP 2.340–2.400, 17–27 ft south of center (317 × 10 ft)"
}

test "a mistyped year gives nobody the job, and the wires are still live" {
  tab = open_tab("/")
  enter_tree_in_wires(tab)
  date_it(tab, "2072-03-01")
  expect_too_soon(tab)
  expect is_told_to_call_911(tab)
}
