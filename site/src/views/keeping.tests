import test_tabs { BrowserTab, css, open_tab }
import ../driving {
  changed, in_hand, keep_ditch, keep_waiting_ditch, listed_as, mark_told, open_job, show_jobs,
  stored_job,
}
import ../other_tab

with test_tabs

test "a closed job can be read or reopened, but not changed" {
  tab = open_tab("/")
  keep_waiting_ditch(tab)
  tab.click("Close Job 1")
  expect listed_as(tab).0 == "Closed"
  closed = stored_job(tab, 1)
  tab.click("New job")
  open_job(tab, 1)
  expect tab.value("From milepost") == "2.34" and driving.marks_shown(tab).size == 3
  expect tab.count(css(".desk :is(input, select):enabled")) == 0
  expect tab.count(css(":is(.asking, .cones, .message footer) button:enabled")) == 0
  tab.point_at(css(".map"), 100.0, 100.0)
  tab.pointer_down()
  tab.point_at(css(".map"), 200.0, 20.0)
  expect tab.count(css(".readout")) == 0
  tab.pointer_up()
  expect stored_job(tab, 1) == closed and tab.value("From milepost") == "2.34"

  show_jobs(tab)
  tab.click("Reopen Job 1")
  expect listed_as(tab).0 == "Waiting"
  expect tab.count(css(".desk :is(input, select):disabled")) == 0
}

test "a tab that's behind can't close a job that needs work, or change one that's closed" {
  tab = open_tab("/")
  keep_waiting_ditch(tab)
  waiting = stored_job(tab, 1)
  other_tab.saves_unheard(tab, 1, other_tab.made_dangerous(waiting))
  tab.click("Close Job 1")
  expect listed_as(tab).0 == "Secure the site"

  other_tab.saves(tab, 1, waiting)
  closed = other_tab.closed(waiting)
  other_tab.saves_unheard(tab, 1, closed)
  tab.click("Pothole")
  expect stored_job(tab, 1) == closed and listed_as(tab).0 == "Closed"
}

fn question_shown(tab: BrowserTab) -> Text { tab.texts(css("dialog p")).join(" ") }

fn confirm(tab: BrowserTab) { tab.click(css("dialog button", text: "Delete")) }

test "deleting says who has been told, and the number isn't used again" {
  tab = open_tab("/")
  keep_waiting_ditch(tab)
  tab.click("Delete Job 1")
  expect question_shown(tab)
    == "Harlow County Highways, Town of Alder and County Engineer have been told of it, and won't be stood down. This can't be undone."
  tab.click("Cancel")
  tab.click("Close Job 1")
  show_jobs(tab)
  tab.click("Delete Job 1")
  confirm(tab)
  expect tab.has_text(css(".job-list"), "No jobs are kept yet") and tab.count(css(".alert")) == 0
  tab.close()
  later = open_tab("/")
  driving.keep_tree(later)
  expect in_hand(later) == "Job 2"
}

test "the question before a delete is asked again if another tab reports a danger meanwhile" {
  (first, second) = (open_tab("/"), open_tab("/"))
  keep_ditch(first)
  open_job(second, 1)
  first.click("Delete Job 1")
  expect question_shown(first) == "This can't be undone."
  driving.answer(second, "water", "yes")
  confirm(first)
  expect question_shown(first) == "Its site still needs securing. This can't be undone."
  expect in_hand(second) == "Job 1"
}

test "a job that's deleted in another tab stays in hand, unkept, and doesn't come back" {
  (first, second) = (open_tab("/"), open_tab("/"))
  keep_ditch(first)
  open_job(second, 1)
  driving.answer(first, "water", "yes")
  first.click("Delete Job 1")
  confirm(first)
  expect second.has_text(css(".job-bar"), "Job 1 is no longer on the list.")
  expect driving.safety_headline(second) == "secure the site first"
  second.type("To milepost", "2.5")
  expect stored_job(first, 1) == other_tab.deleted
}

test "a deleted job doesn't come back from a tab that hadn't heard of the delete" {
  tab = open_tab("/")
  keep_ditch(tab)
  other_tab.saves_unheard(tab, 1, other_tab.deleted)
  driving.answer(tab, "water", "yes")
  expect stored_job(tab, 1) == other_tab.deleted
    and in_hand(tab) == ""
    and tab.count(css(".unsaved")) == 0
  expect driving.safety_headline(tab) == "secure the site first"
}

test "a job that can't be read is named, and isn't overwritten" {
  tab = open_tab("/")
  other_tab.saves(tab, 1, `{"number":1}`)
  keep_ditch(tab)
  expect in_hand(tab) == "Job 2" and stored_job(tab, 1) == `{"number":1}`
  show_jobs(tab)
  expect tab.is_visible("Job 1 is saved, but this version of the page can't read it.")
}

test "a double press doesn't close the job that moves up the list" {
  tab = open_tab("/")
  for _ in 0..3 { keep_waiting_ditch(tab) }
  show_jobs(tab)
  tab.resize(1280, 900)
  tab.double_click("Close Job 1")
  expect tab.texts(css(".closed .title")) == ["Job 1: Washed-out ditch"]
}

test "a Yes that's waiting reopens a job that another tab has closed" {
  (first, second) = (open_tab("/"), open_tab("/"))
  keep_waiting_ditch(first)
  show_jobs(second)
  first.set_storage_full(true)
  driving.answer(first, "water", "yes")
  second.set_storage_full(false)
  second.click("Close Job 1")
  expect second.count(css(".closed .title")) == 1
  expect driving.answers_shown(first) == ["Yes", "No", "No", "No"]
  expect driving.safety_headline(first) == "secure the site first"
  expect first.has_text(css(".unsaved"), "Your changes to Job 1 couldn't be saved")
  first.set_storage_full(false)
  first.click("Try again")
  open_job(second, 1)
  for tab in [first, second] {
    expect listed_as(tab).0 == "Secure the site" and tab.count(css(".unsaved")) == 0
    expect driving.marks_shown(tab)
      == ["County", "Town", "Engineer"].map(party => "{party}: {changed}")
  }
}

test "any waiting change reopens a job that another tab closed, but none brings back a deleted one" {
  set_time_limit(120s)
  tab = open_tab("/")
  keep_waiting_ditch(tab)
  waiting = stored_job(tab, 1)
  closed = other_tab.closed(waiting)
  for control in ["Blocked pipe", "Mark secured", "Take back the mark for Town of Alder"] {
    other_tab.saves(tab, 1, waiting)
    tab.set_storage_full(true)
    tab.click(control)
    own = tab.texts(css(".desk"))
    tab.set_storage_full(false)
    other_tab.saves(tab, 1, closed)
    expect tab.texts(css(".desk")) == own and not tab.is_visible("Reopen Job 1")
    tab.click("Try again")
    tab.reload()
    expect tab.texts(css(".desk")) == own and not tab.is_visible("Reopen Job 1")
  }

  tab.set_storage_full(true)
  driving.answer(tab, "water", "yes")
  tab.set_storage_full(false)
  other_tab.saves_unheard(tab, 1, other_tab.deleted)
  tab.click("Try again")
  expect stored_job(tab, 1) == other_tab.deleted and in_hand(tab) == ""
}

test "a danger or a doubt from a tab that hadn't heard of the closing reopens the job" {
  tab = open_tab("/")
  keep_waiting_ditch(tab)
  closed = other_tab.closed(stored_job(tab, 1))
  other_tab.saves_unheard(tab, 1, closed)
  driving.answer(tab, "water", each("yes", "unsure"))
  tab.reload()
  expect listed_as(tab).0 == "Secure the site"
}

test "a Close that's waiting gives way to another tab's Yes" {
  (first, second) = (open_tab("/"), open_tab("/"))
  keep_waiting_ditch(first)
  open_job(second, 1)
  first.set_storage_full(true)
  first.click("Close Job 1")
  expect listed_as(first).0 == "Closed"
  expect first.has_text(css(".unsaved"), "Your changes to Job 1 couldn't be saved")
  for tab in [first, second] { tab.set_storage_full(false) }
  driving.answer(second, "water", "yes")
  expect driving.answers_shown(first) == ["Yes", "No", "No", "No"]
  expect listed_as(first).0 == "Secure the site"
  first.click("Try again")
  for tab in [first, second] {
    expect listed_as(tab).0 == "Secure the site" and tab.count(css(".unsaved")) == 0
  }
}

test "a delete that can't be saved says so, and leaves the job in hand" {
  tab = open_tab("/")
  driving.keep_tree(tab)
  mark_told(tab, [:town])
  tab.click("Delete Job 1")
  expect question_shown(tab)
    == "Its site still needs securing. Town of Alder has been told of it, and won't be stood down. This can't be undone."
  tab.set_storage_full(true)
  confirm(tab)
  expect tab.is_visible("The browser couldn't save that, so Job 1 isn't deleted.")
  expect in_hand(tab) == "Job 1"
}
