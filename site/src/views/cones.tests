import test_tabs { BrowserTab, css, open_tab, wait }
import ../driving { answer, changed, count_shown, keep_tree, listed_as, mark_told, marks_shown }

with test_tabs

fn mark_shown(tab: BrowserTab) -> Text { tab.texts(css(".cones p")).join("") }

const secured = "Secured on Mar 1, 2027. Take back"

test "a secured mark counts inside its ground and against its hazards, and no edit erases it" {
  tab = open_tab("/")
  expect tab.count(css(".cones")) == 0
  keep_tree(tab)
  (advice, letters) = (tab.texts(css(".safety")), tab.texts(css(".letter")))
  tab.click("Mark secured")
  expect mark_shown(tab) == secured
  expect (tab.texts(css(".safety")), tab.texts(css(".letter"))) == (advice, letters)

  for (field, inside, outside) in [
    ("To milepost", "3.004", "3.01"), ("Out to (feet)", "25", "27"),
  ] {
    tab.type(field, outside)
    expect mark_shown(tab)
      .contains("covered only Mill Creek Road at MP 3.000–3.005, 18–26 ft south")
    tab.type(field, inside)
    expect mark_shown(tab) == secured
  }

  tab.type("From milepost", "")
  expect mark_shown(tab).contains("no mark counts") and not tab.is_visible("Mark secured")
  tab.type("From milepost", "3")
  answer(tab, "still fall", "yes")
  expect mark_shown(tab).contains("another danger has been reported since")
  answer(tab, "still fall", "unsure")
  expect mark_shown(tab) == secured
}

test "a secured mark outlasts an Undo, can be made again on a later day, and can be taken back" {
  tab = open_tab("/")
  keep_tree(tab)
  tab.type("Slide along the road", "100")
  tab.click("Mark secured")
  tab.click("Undo")
  expect mark_shown(tab).contains("covered only Mill Creek Road at MP 0.100–0.105")
  wait(24h)
  tab.click("Mark secured")
  expect mark_shown(tab) == "Secured on Mar 2, 2027. Take back"
  tab.click("Take back the secured mark")
  expect mark_shown(tab) == "Not marked secured."
}

test "another kind of damage and another date unsettle the told marks, but not the secured one" {
  tab = open_tab("/")
  keep_tree(tab)
  tab.click("Mark secured")
  mark_told(tab, [:electric, :town])
  tab.click("Blocked pipe")
  driving.date_it(tab, "2027-02-27")
  expect mark_shown(tab) == secured
  expect marks_shown(tab) == ["Electric: {changed}", "Town: {changed}"]
  expect listed_as(tab).0 == "Someone to tell"

  tab.click("Fallen tree")
  tab.click("Today")
  expect driving.answers_shown(tab) == ["Yes", "No", "No"]
  expect listed_as(tab).0 == "Waiting"
}

test "a site is secured only on its ground, and against the dangers known then" {
  tab = open_tab("/")
  keep_tree(tab)
  tab.click("Mark secured")
  expect listed_as(tab).0 == "Someone to tell" and driving.is_told_to_call_911(tab)
  expect count_shown(tab) == "0 to secure"
  tab.type("To milepost", "3.004")
  expect listed_as(tab).0 == "Someone to tell"
  tab.type("To milepost", "3.01")
  expect listed_as(tab).0 == "Secure the site" and count_shown(tab) == "1 to secure"
  tab.type("To milepost", "3.005")
  mark_told(tab, [:electric, :town])
  expect listed_as(tab).0 == "Waiting"
  tab.type("From milepost", "")
  expect listed_as(tab).0 == "Secure the site" and marks_shown(tab) == []
  tab.type("From milepost", "3")
  expect listed_as(tab).0 == "Waiting"
  answer(tab, "still fall", "yes")
  expect listed_as(tab).0 == "Secure the site"
  expect marks_shown(tab) == ["Electric: {changed}", "Town: {changed}"]
}
