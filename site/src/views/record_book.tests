import test_tabs { css, open_tab }
import ../driving { responsible }

with test_tabs

test "a search finds an agreement, with all its terms" {
  tab = open_tab("/")
  tab.click("Record book")
  tab.type(css("input[type=search]"), "haul")
  expect tab.texts(css("tbody td")) == [
    "AG-22, Haul route",
    "Agreement",
    "Bluestone Quarry",
    "Quarry Road",
    "1.110",
    "1.900",
    "0–16 ft, west side",
    "For potholes, Mar 1 to Nov 30 each year, from Mar 1, 2020",
    "Try",
  ]
  tab.click("Try AG-22, Haul route")
  expect responsible(tab) == ["Bluestone Quarry"]
}

test "the job is still there after a look at the book" {
  tab = open_tab("/")
  tab.type("To milepost", "2.")
  tab.click("Record book")
  tab.click("Settle a job")
  expect tab.value("To milepost") == "2."
}
