import test_tabs { css, open_tab }
import ../driving { answer, place, responsible, safety_headline }

with test_tabs

const county = "Harlow County Highways"

test "each example gets the answer that the record book gives" {
  tab = open_tab("/")
  tab.click("Oak across the road")
  expect responsible(tab) == [
    "Baptiste Orchard",
    "Disputed: Electric or Baptiste",
    "Disputed: County or Electric",
    county,
  ]
  expect safety_headline(tab) == "secure the site first"
  tab.click("Potholes at the tracks")
  expect responsible(tab) == [county, "Harlow & Western Railroad", "Bluestone Quarry", county]
  tab.click("Field drain washout")
  expect responsible(tab) == ["Drainage District 9", county]
  tab.click("Camp gate pipe")
  expect responsible(tab) == [county]
  tab.click("Nobody's pothole")
  expect responsible(tab) == [county, "Disputed: no owner on record"]
  expect safety_headline(tab) == "secure the site first"
}

test "a new job forgets the last one's answers" {
  tab = open_tab("/")
  answer(tab, "driveway", "yes")
  tab.click("New job")
  expect tab.is_focused("From milepost") and responsible(tab) == []
  place(tab, "2.36", "")
  tab.type("Feet from center", "20")
  expect responsible(tab) == ["Disputed: County or Okafor"]
}
