import test_tabs { css, open_tab, wait }
import ../driving { answer, keep_ditch, mark_told, marks_shown }

with test_tabs

const told = "Told on Mar 1, 2027"
const changed = "Changed since told"

test "only a kept job can be marked told, and copying doesn't mark it" {
  tab = open_tab("/")
  expect tab.count(css(".message footer")) == 0
  keep_ditch(tab)
  tab.click("Copy the message to Town of Alder")
  expect marks_shown(tab) == ["County", "Town", "Engineer"]
  tab.double_click("Mark told: Town of Alder")
  expect marks_shown(tab) == ["County", "Town: {told}", "Engineer"]
}

test "a mark counts while its message reads as it did, and Undo doesn't erase it" {
  tab = open_tab("/")
  keep_ditch(tab)
  tab.type("Slide along the road", "2341")
  mark_told(tab, [:town])
  tab.click("Undo")
  expect marks_shown(tab) == ["County", "Town: {changed}", "Engineer"]
  tab.type("Slide along the road", "2341")
  expect marks_shown(tab).has("Town: {told}")
}

test "taking a mark back leaves what the party was told before it" {
  tab = open_tab("/")
  keep_ditch(tab)
  mark_told(tab, [:county])
  answer(tab, "driveway", "yes")
  wait(24h)
  mark_told(tab, [:county])
  expect marks_shown(tab)[0] == "County: Told on Mar 2, 2027"
  tab.click("Take back the mark for Harlow County Highways")
  expect marks_shown(tab)[0] == "County: {changed}"
  answer(tab, "driveway", "no")
  expect marks_shown(tab)[0] == "County: {told}"
  tab.click("Take back the mark for Harlow County Highways")
  expect marks_shown(tab)[0] == "County"
}
