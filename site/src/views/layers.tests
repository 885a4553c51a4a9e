import test_tabs { BrowserTab, css, open_tab }
import ../driving { answer, place }

with test_tabs

fn outcomes(tab: BrowserTab) -> List<Text> { tab.texts(css(".outcome span")) }

test "the records are stacked with permits on top, beside the portions that they decide" {
  tab = open_tab("/")
  expect tab.texts(css(".layers h3")) == [
    "DP-33, Okafor driveway",
    "AG-11, Winter plow turnaround",
    "AG-13, Storm cleanup",
    "RW-102, 1931 road order",
    "RW-103, 1988 annexation",
  ]
  expect outcomes(tab).join(" ")
    == "Waits on your answer 2 Applies 4 Has expired Applies 1 2 3 5 Applies 5 6"
}

test "a record that's set aside says why" {
  tab = open_tab("/")
  answer(tab, "driveway", "no")
  expect outcomes(tab)[0] == "Isn't touched by the damage"
  place(tab, "2.385", "2.39")
  expect outcomes(tab) == ["Applies", "1", "Has expired", "Is overridden here"]
  tab.click("Pothole")
  expect outcomes(tab)[0] == "Doesn't cover potholes"
  tab.click("Camp gate pipe")
  expect outcomes(tab)[0] == "Has expired"
  tab.click("Field drain washout")
  expect outcomes(tab)[2] == "Is out of season"
}

// The agreement covers 106 of the damage's 475 feet, starting 211 feet in.
test "a record's bar shows the part of the damage that it covers" {
  tab = open_tab("/")
  (track, bar) = (tab.bounding_boxes(css(".track"))[1], tab.bounding_boxes(css(".extent"))[1])
  expect ((bar.x - track.x) / track.width * 475.0).round() == 211.0
  expect (bar.width / track.width * 475.0).round() == 106.0
}
