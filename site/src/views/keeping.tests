import test_tabs { BrowserTab, css, open_tab }
import ../driving { in_hand, keep_ditch, listed_as, mark_told, open_job, show_jobs, stored_job }

with test_tabs

fn keep_waiting_ditch(tab: BrowserTab) {
  keep_ditch(tab)
  mark_told(tab, [:county, :town, :engineer])
}

test "case 6: a closed job can be read or reopened, but not changed" {
  tab = open_tab("/")
  keep_waiting_ditch(tab)
  tab.click("Close Job 1")
  expect listed_as(tab).0 == "Closed"
  closed = stored_job(tab, 1)
  tab.click("New job")
  open_job(tab, 1)
  expect tab.value("From milepost") == "2.34" and driving.marks_shown(tab).size == 3
  expect tab.count(css(".desk :is(input, select):enabled")) == 0
  expect tab.count(css(":is(.asking, .cones, .message footer) button:enabled")) == 0
  tab.point_at(css(".map"), 100.0, 100.0)
  tab.pointer_down()
  tab.point_at(css(".map"), 200.0, 20.0)
  expect tab.count(css(".readout")) == 0
  tab.pointer_up()
  expect stored_job(tab, 1) == closed and tab.value("From milepost") == "2.34"

  show_jobs(tab)
  tab.click("Reopen Job 1")
  expect listed_as(tab).0 == "Waiting"
  expect tab.count(css(".desk :is(input, select):disabled")) == 0
}

test "closing withdraws the Undo of a slide" {
  tab = open_tab("/")
  keep_ditch(tab)
  tab.type("Slide along the road", "100")
  tab.click("Mark secured")
  mark_told(tab, [:county])
  expect tab.is_visible("Undo")
  tab.click("Close Job 1")
  expect not tab.is_visible("Undo")
}

test "a tab that's behind can't close a job that needs work, or change one that's closed" {
  tab = open_tab("/")
  keep_waiting_ditch(tab)
  waiting = stored_job(tab, 1)
  tab.store(:unsent, "kept/1", waiting.replace(`"answer":"no"`, `"answer":"yes"`), is_heard: false)
  tab.click("Close Job 1")
  expect listed_as(tab).0 == "Secure the site"

  tab.store(:unsent, "kept/1", waiting)
  closed = waiting.replace(`"is_closed":false`, `"is_closed":true`)
  tab.store(:unsent, "kept/1", closed, is_heard: false)
  tab.click("Pothole")
  expect stored_job(tab, 1) == closed and listed_as(tab).0 == "Closed"
}
