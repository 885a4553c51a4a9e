import clock { FakeClock }
import test_tabs { BrowserTab, css, open_blank_tab, open_tab, wait }
import ../driving { answer, date_it, enter_tree_in_wires, is_told_to_call_911, responsible }
import ../rules/fixtures
import ../words/english

with test_tabs

fn expect_too_soon(tab: BrowserTab) {
  expect tab.texts(css(".correction")) == ["That date hasn't come yet."]
  expect tab.attribute("Date found", "aria-invalid") == "true"
  expect responsible(tab) == [] and tab.count(css(".letter")) == 0
}

test "tomorrow is refused and today accepted, but the spring's answer can still be seen" {
  tab = open_tab("/")
  answer(tab, "Okafor driveway", "no")
  date_it(tab, "2027-03-02")
  expect_too_soon(tab)

  date_it(tab, "2027-03-01")
  expect responsible(tab)
    == ["Harlow County Highways", "Town of Alder", "Disputed: County or Town", "Town of Alder"]
  expect tab.texts(css(".verdicts b"))[1] == "MP 2.380–2.400 · 106 × 10 ft"
  tab.click("See it on Apr 16, 2027")
  expect tab.texts(css(".preview li"))[0]
    == "Harlow County Highways MP 2.340–2.400, 17–27 ft south of center (317 × 10 ft)"
}

test "a mistyped year gives nobody the job, and the wires are still live" {
  tab = open_tab("/")
  enter_tree_in_wires(tab)
  date_it(tab, "2072-03-01")
  expect_too_soon(tab)
  expect is_told_to_call_911(tab)
}

fn expect_found_on(tab: BrowserTab, day: Str) {
  letters = tab.texts(css(".letter"))
  expect letters != [] and letters.all(letter => letter.contains("on {day}, a county crew found"))
  expect tab.attribute("Date found", "aria-invalid") != "true"
}

// At 10:30 UTC, these three places each have a different date.
test "the last day that's accepted is the device's own today" with Clock = FakeClock() {
  set_time_limit(120s)
  Clock.jump_after(0s, 90m)
  days = [
    ("Pacific/Pago_Pago", "2027-02-28"), ("UTC", "2027-03-01"),
    ("Pacific/Kiritimati", "2027-03-02"),
  ]
  for (zone, day) in days {
    tab = open_blank_tab(browser: zone)
    tab.set_time_zone(zone)
    tab.visit("/")
    today = fixtures.date(day)
    for days_ahead in [-366, -1, 0, 1, 365] {
      found = today.plus_days(days_ahead) else panic("no such day")
      date_it(tab, "{found}")
      if days_ahead > 0 { expect_too_soon(tab) } else { expect_found_on(tab, english.date(found)) }
    }
  }
}

test "a tab that's left open follows the calendar" with Clock = FakeClock() {
  Clock.jump_after(0s, 15h - 5m)
  tab = open_tab("/")
  date_it(tab, "2027-03-02")
  tab.reload()
  wait(4m)
  expect_too_soon(tab)
  wait(2m)
  expect_found_on(tab, "Mar 2, 2027")
}

test "the new day is accepted as soon as midnight has passed" with Clock = FakeClock() {
  Clock.jump_after(0s, 15h - 20s)
  tab = open_tab("/")
  wait(25s)
  expect_found_on(tab, "Mar 1, 2027")
  tab.click(each("Today", "Oak across the road"))
  expect_found_on(tab, "Mar 2, 2027")
}
