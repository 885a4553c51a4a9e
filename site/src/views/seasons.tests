import test_tabs { css, open_tab }
import ../county/examples { Example }
import ../driving

with test_tabs

test "the field drain falls into dispute each spring" {
  tab = open_tab("/")
  tab.click("Field drain washout")
  expect tab.texts(css(".shift b")) == ["Apr 1, 2027", "Jul 1, 2027"]
  expect tab.texts(css(".shift .note")) == [
    "AG-15, Spring tile flushing (Yoder) starts to apply.",
    "AG-15, Spring tile flushing (Yoder) no longer applies.",
  ]
  tab.click("See it on Apr 1, 2027")
  expect tab.texts(css(".preview li")) == [
    "Drainage District 9 MP 0.720–0.750, 18–30 ft north of center (158 × 12 ft)",
    "Disputed: Drainage or Yoder MP 0.750–0.800, 18–30 ft north of center (264 × 12 ft)",
    "Drainage District 9 MP 0.800–0.900, 18–30 ft north of center (528 × 12 ft)",
    "Harlow County Highways MP 0.900–0.930, 18–30 ft north of center (158 × 12 ft)",
  ]
  tab.click("See it on Apr 1, 2027")
  expect tab.count(css(".preview li")) == 0
}

test "the page says so when the date makes no difference" {
  tab = open_tab("/")
  tab.click("Camp gate pipe")
  expect tab.is_visible("It stays the same for at least a year from Mar 1, 2027.")
}

test "a look at the spring doesn't take a winter washout from the town" {
  tab = open_tab("/")
  tab.click("See it on Apr 16, 2027")
  letter = css(".tint-town .letter")
  expect tab.has_text(letter, "on Mar 1, 2027, a county crew found")
  expect tab.has_text(letter, "AG-11, Winter plow turnaround")
}

test "no button in the outlook changes the job, its answer or its messages" {
  set_time_limit(120s)
  tab = open_tab("/")
  told = css(".answer, .messages, .layers")
  var presses = 0
  for example in Example.all {
    tab.click(example.title)
    before = (tab.stored(:session, "job"), tab.texts(told))
    for row in 1..=tab.count(css(".shift")) {
      tab.click(css(".shift:nth-of-type({row}) button"))
      presses += 1
      expect (tab.stored(:session, "job"), tab.texts(told)) == before
    }
  }

  expect presses > 0
}

test "a pothole is the county's to the edge of the shoulder until the summer's patching ends" {
  tab = open_tab("/")
  tab.click("Pothole")
  driving.place(tab, "3", "3.01")
  tab.type("Feet from center", "10")
  tab.type("Out to (feet)", "20")
  driving.date_it(tab, "2026-10-31")
  expect driving.responsible(tab) == ["Harlow County Highways", "Town of Alder"]
  expect tab.texts(css(".verdicts .place > *")) == [
    "MP 3.000–3.010 · 53 × 5 ft",
    "10–15 ft south of center",
    "MP 3.000–3.010 · 53 × 5 ft",
    "15–20 ft south of center",
  ]
  expect tab.texts(css(".why"))[0].contains("AG-12")
  expect tab.texts(css(".shift b")) == ["Nov 1, 2026", "May 1, 2027"]

  driving.date_it(tab, "2026-11-01")
  expect driving.responsible(tab) == ["Town of Alder"]
  expect tab.texts(css(".verdicts b")) == ["MP 3.000–3.010 · 53 × 10 ft"]
}
