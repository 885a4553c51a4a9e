import test_tabs { BrowserTab, css, open_tab, wait }
import ../driving { answer, keep_tree }

with test_tabs

fn mark_shown(tab: BrowserTab) -> Text { tab.texts(css(".cones p")).join("") }

const secured = "Secured on Mar 1, 2027. Take back"

test "a secured mark counts inside its ground and against its hazards, and no edit erases it" {
  tab = open_tab("/")
  expect tab.count(css(".cones")) == 0
  keep_tree(tab)
  (advice, letters) = (tab.texts(css(".safety")), tab.texts(css(".letter")))
  tab.click("Mark secured")
  expect mark_shown(tab) == secured
  expect (tab.texts(css(".safety")), tab.texts(css(".letter"))) == (advice, letters)

  for (field, inside, outside) in [
    ("To milepost", "3.004", "3.01"), ("Out to (feet)", "25", "27"),
  ] {
    tab.type(field, outside)
    expect mark_shown(tab)
      .contains("covered only Mill Creek Road at MP 3.000–3.005, 18–26 ft south")
    tab.type(field, inside)
    expect mark_shown(tab) == secured
  }

  tab.type("From milepost", "")
  expect mark_shown(tab).contains("no mark counts") and not tab.is_visible("Mark secured")
  tab.type("From milepost", "3")
  answer(tab, "still fall", "yes")
  expect mark_shown(tab).contains("another danger has been reported since")
  answer(tab, "still fall", "unsure")
  expect mark_shown(tab) == secured
}

test "a secured mark outlasts an Undo, can be made again on a later day, and can be taken back" {
  tab = open_tab("/")
  keep_tree(tab)
  tab.type("Slide along the road", "100")
  tab.click("Mark secured")
  tab.click("Undo")
  expect mark_shown(tab).contains("covered only Mill Creek Road at MP 0.100–0.105")
  wait(24h)
  tab.click("Mark secured")
  expect mark_shown(tab) == "Secured on Mar 2, 2027. Take back"
  tab.click("Take back the secured mark")
  expect mark_shown(tab) == "Not marked secured."
}

test "another kind of damage and another date unsettle the told marks, but not the secured one" {
  tab = open_tab("/")
  keep_tree(tab)
  tab.click("Mark secured")
  driving.mark_told(tab, [:electric, :town])
  tab.click("Blocked pipe")
  driving.date_it(tab, "2027-02-27")
  expect mark_shown(tab) == secured
  expect driving.marks_shown(tab) == ["Electric: Changed since told", "Town: Changed since told"]
  expect driving.listed_as(tab).0 == "Someone to tell"

  tab.click("Fallen tree")
  tab.click("Today")
  expect driving.answers_shown(tab) == ["Yes", "No", "No"]
  expect driving.listed_as(tab).0 == "Waiting"
}
