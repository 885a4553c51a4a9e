// Adding a second call to a kept job, by the button in same_ground.stet, and undoing that.
import test_tabs { BrowserTab, css, open_tab, wait }
import ../driving {
  answer, answers_shown, changed, in_hand, keep_ditch, keep_tree, keep_waiting_ditch, listed_as,
  marks_shown, place, responsible, stored_job, stored_without_turns,
}
import ../other_tab
import ../rules/entry { Entry }

with test_tabs

fn enter_call(tab: BrowserTab, from: Str, to: Str, near: Str, far: Str) {
  tab.click("New job")
  place(tab, from, to)
  tab.type("Feet from center", near)
  tab.type("Out to (feet)", far)
  driving.rule_out_hazards(tab)
}

// This call runs past the ditch's end and its far edge.
fn enter_longer_call(tab: BrowserTab) { enter_call(tab, "2.42", "2.45", "20", "30") }

// Which job is in hand, and what its form says of the place.
fn shown(tab: BrowserTab) -> Text {
  [from, to, first, second] = ["from", "to", "first_offset", "second_offset"].map(
    field => tab.value(css("#field-{field}"))
  ) else panic("there are four fields")
  side = tab.texts(css(".sides label:has(:checked)")).join("").lower_ascii()
  name = if in_hand(tab).is_empty() { "Unkept" } else { in_hand(tab) }
  "{name}: MP {from} to {to}, {side}, {first} and {second}"
}

fn buttons(tab: BrowserTab) -> List<Text> { tab.texts(css(".same-ground button")) }

const longer_call = "Unkept: MP 2.42 to 2.45, south side, 20 and 30"
const stretched_ditch = "Job 1: MP 2.34 to 2.45, south side, 17 and 30"

test "adding a call that's inside the job changes nothing, and uses no number" {
  set_time_limit(120s)
  tab = open_tab("/")
  keep_waiting_ditch(tab)
  ditch = stored_job(tab, 1)
  enter_call(tab, "2.37", "2.39", "20", "24")
  tab.click("Add to Job 1")
  expect shown(tab) == "Job 1: MP 2.34 to 2.43, south side, 17 and 27"
  expect answers_shown(tab) == ["No", "No", "No", "No"] and tab.is_focused(css(".job-bar"))
  expect listed_as(tab) == ("Waiting", "Nobody") and stored_job(tab, 1) == ditch
  keep_tree(tab)
  expect in_hand(tab) == "Job 2"
}

test "adding a longer call stretches the job, in every tab" {
  set_time_limit(120s)
  (tab, other) = (open_tab("/"), open_tab("/"))
  keep_waiting_ditch(tab)
  driving.open_job(other, 1)
  enter_longer_call(tab)
  tab.click("Add to Job 1")
  expect shown(tab) == stretched_ditch
  tab.reload()
  for one in [tab, other] {
    expect shown(one) == stretched_ditch
    expect answers_shown(one) == ["Not sure", "Not sure", "Not sure", "Not sure"]
    expect responsible(one).size == 6 and responsible(one).last() == "Town of Alder"
    expect one.texts(css(".verdicts b")).last() == "MP 2.410–2.450 · 211 × 13 ft"
    expect marks_shown(one).filter(mark => mark.ends_with(changed))
      == ["County", "Town", "Engineer"].map(party => "{party}: {changed}")
  }
}

// Adds the longer call to the waiting ditch, and returns the ditch as it was stored before that.
fn add_longer_call(tab: BrowserTab) -> Text {
  keep_waiting_ditch(tab)
  ditch = stored_without_turns(tab, 1)
  enter_longer_call(tab)
  tab.click("Add to Job 1")
  ditch
}

test "for ten seconds, Undo of an addition puts back both the job and the call" {
  set_time_limit(120s)
  tab = open_tab("/")
  ditch = add_longer_call(tab)
  wait(9s)
  tab.click("Undo")
  tab.reload()
  expect shown(tab) == longer_call and answers_shown(tab) == ["No", "No", "No"]
  expect stored_without_turns(tab, 1) == ditch
  driving.show_jobs(tab)
  expect tab.texts(css(".waiting .mileposts")) == ["MP 2.340–2.430"]

  tab.click("Settle a job")
  tab.click("Add to Job 1")
  wait(11s)
  expect shown(tab) == stretched_ditch and not tab.is_visible("Undo")
}

test "a job that an addition takes over the centerline is on both sides, with its own date" {
  set_time_limit(120s)
  tab = open_tab("/")
  tab.click("Pothole")
  tab.type("Road", "Quarry Road")
  place(tab, "0.5", "0.51")
  tab.click("east side")
  tab.type("Feet from center", "2")
  tab.type("Out to (feet)", "8")
  tab.type("Date found", "2027-02-27")
  tab.click("Keep this job")

  tab.click("New job")
  tab.click("Pothole")
  place(tab, "0.52", "0.505")
  tab.click("both sides")
  tab.type("Feet west of center", "4")
  tab.type("Feet east of center", "3")
  tab.click("Add to Job 1")
  expect shown(tab) == "Job 1: MP 0.5 to 0.52, both sides, 4 and 8"
  expect tab.value("Date found") == "2027-02-27" and responsible(tab) == ["Harlow County Highways"]
  expect tab.texts(css(".verdicts b")) == ["MP 0.500–0.520 · 106 × 12 ft"]
}

test "adding is offered just for an unkept call of the same kind that can be read" {
  set_time_limit(120s)
  tab = open_tab("/")
  keep_waiting_ditch(tab)
  enter_longer_call(tab)
  tab.click("Blocked pipe")
  expect buttons(tab) == ["Open"]
  tab.click("Washed-out ditch")
  expect buttons(tab) == ["Add to Job 1", "Open"]
  tab.type("Date found", "2027-03-02")
  expect buttons(tab) == ["Open"]
  tab.click("Today")
  tab.click("Keep this job")
  expect buttons(tab) == ["Open"]
}

test "of two jobs that are named, an addition changes just the chosen one" {
  set_time_limit(120s)
  tab = open_tab("/")
  keep_waiting_ditch(tab)
  enter_longer_call(tab)
  tab.click("Keep this job")
  ditch = stored_job(tab, 1)
  enter_call(tab, "2.425", "2.46", "20", "24")
  expect buttons(tab) == ["Add to Job 1", "Open", "Add to Job 2", "Open"]
  tab.click("Add to Job 2")
  expect shown(tab) == "Job 2: MP 2.42 to 2.46, south side, 20 and 30"
  expect stored_job(tab, 1) == ditch
}

test "an addition that can't be saved leaves the job and the call as they were, and nothing waits" {
  set_time_limit(120s)
  tab = open_tab("/")
  keep_waiting_ditch(tab)
  ditch = stored_job(tab, 1)
  enter_longer_call(tab)
  tab.set_storage_full(true)
  tab.click("Add to Job 1")
  expect tab.has_text(css(".toast[data-kind=error]"), "The addition couldn't be saved")
  expect shown(tab) == longer_call and answers_shown(tab) == ["No", "No", "No"]
  expect stored_job(tab, 1) == ditch and tab.count(css(".unsaved")) == 0
  driving.show_jobs(tab)
  expect tab.texts(css(".waiting .title")) == ["Job 1: Washed-out ditch"]
  tab.click("Settle a job")
  tab.set_storage_full(false)
  tab.click("Add to Job 1")
  expect shown(tab) == stretched_ditch
}

test "wires in a second call bring a secured job back to be secured" {
  set_time_limit(120s)
  tab = open_tab("/")
  keep_tree(tab)
  answer(tab, "wires", "no")
  tab.click("Mark secured")
  tab.click("New job")
  driving.enter_tree_in_wires(tab)
  tab.click("Add to Job 1")
  expect answers_shown(tab) == ["Yes", "No", "No"] and driving.is_told_to_call_911(tab)
  expect listed_as(tab) == ("Secure the site", "Electric, Town")
  expect tab.has_text(css(".cones"), "but another danger has been reported since")
}

test "a tab that's behind adds to the job as it was last saved, or says that it can't" {
  set_time_limit(120s)
  tab = open_tab("/")
  keep_waiting_ditch(tab)
  ditch = stored_job(tab, 1)
  enter_longer_call(tab)
  for elsewhere in [
    other_tab.deleted,
    other_tab.closed(ditch),
    other_tab.edited(ditch, form => Entry { ..form, to: "2.4" }),
    other_tab.edited(ditch, form => Entry { ..form, work: :pipe }),
  ] {
    other_tab.saves_unheard(tab, 1, elsewhere)
    tab.click("Add to Job 1")
    expect tab.has_text(css(".toast[data-kind=error]"), "Job 1 has just changed")
    expect stored_job(tab, 1) == elsewhere and shown(tab) == longer_call
    expect not tab.is_visible("Add to Job 1")
    other_tab.saves(tab, 1, ditch)
  }

  other_tab.saves_unheard(tab, 1, other_tab.edited(ditch, form => Entry { ..form, from: "2.3" }))
  tab.click("Add to Job 1")
  expect shown(tab) == "Job 1: MP 2.3 to 2.45, south side, 17 and 30"
}

test "two tabs each add a call to one job, and it takes in all three" {
  set_time_limit(120s)
  (first, second) = (open_tab("/"), open_tab("/"))
  keep_ditch(first)
  enter_longer_call(first)
  enter_call(second, "2.3", "2.35", "10", "20")
  for tab in [first, second] { tab.click("Add to Job 1") }
  for tab in [first, second] {
    expect shown(tab) == "Job 1: MP 2.3 to 2.45, south side, 10 and 30"
  }
}

test "Undo of an addition hands a danger back to the second call, and erases no mark" {
  set_time_limit(120s)
  tab = open_tab("/")
  keep_ditch(tab)
  enter_call(tab, "2.37", "2.39", "20", "24")
  answer(tab, "water", "yes")
  tab.click("Add to Job 1")
  expect answers_shown(tab) == ["Yes", "No", "No", "No"]
  driving.mark_told(tab, [:town])
  tab.click("Undo")
  expect in_hand(tab) == "" and answers_shown(tab).first() == "Yes"
  tab.click("Open Job 1")
  expect answers_shown(tab) == ["No", "No", "No", "No"]
  expect marks_shown(tab) == ["County", "Town: {changed}", "Engineer"]
}

test "an addition can't be undone once the job is closed, or is changed in either tab" {
  set_time_limit(120s)
  tab = open_tab("/")
  keep_waiting_ditch(tab)
  ditch = stored_job(tab, 1)
  for turn in 0..4 {
    other_tab.saves(tab, 1, ditch)
    enter_call(tab, "2.37", "2.39", "20", "24")
    tab.click("Add to Job 1")
    expect tab.is_visible("Undo")
    match turn {
      0 => tab.click("Close Job 1")
      1 => answer(tab, "water", "yes")
      2 => answer(tab, "water", "no")
      else => other_tab.saves(tab, 1, other_tab.edited(ditch, form => Entry {
        ..form,
        second_offset: "28",
      }))
    }

    expect not tab.is_visible("Undo")
  }
}

test "Undo of an addition in a tab that's behind loses neither the call nor another tab's danger" {
  set_time_limit(120s)
  tab = open_tab("/")
  _ = add_longer_call(tab)
  elsewhere = other_tab.made_dangerous(stored_job(tab, 1))
  other_tab.saves_unheard(tab, 1, elsewhere)
  tab.click("Undo")
  expect tab.is_visible("Job 1 has just changed, so it wasn't put back.")
  expect stored_job(tab, 1) == elsewhere and shown(tab) == longer_call
}

test "an addition's Undo that can't be saved says so, and is saved on another try" {
  set_time_limit(120s)
  tab = open_tab("/")
  ditch = add_longer_call(tab)
  tab.set_storage_full(true)
  tab.click("Undo")
  expect shown(tab) == longer_call and tab.has_text(css(".unsaved"), "Your changes to Job 1")
  tab.set_storage_full(false)
  tab.click("Try again")
  expect stored_without_turns(tab, 1) == ditch
}

test "on a phone, a double press adds the call once, and presses nothing else" {
  set_time_limit(120s)
  tab = open_tab("/")
  keep_ditch(tab)
  ditch = stored_job(tab, 1)
  enter_longer_call(tab)
  tab.resize(320, 568)
  expect not tab.overflows_horizontally(css("html"))
  tab.double_click("Add to Job 1")
  expect shown(tab) == stretched_ditch
  tab.click("Undo")
  expect shown(tab) == longer_call and stored_without_turns(tab, 1) == ditch
}

test "an addition outlasts an older edit and older answers that wait in another tab, but not a Yes" {
  set_time_limit(120s)
  (first, second) = (open_tab("/"), open_tab("/"))
  keep_ditch(first)
  answer(first, "water", "yes")
  first.set_storage_full(true)
  answer(first, "water", "no")
  answer(first, "cutting under", "no")
  answer(first, "other way", "yes")
  first.type("To milepost", "2.4")
  second.set_storage_full(false)
  enter_longer_call(second)
  answer(second, "water", "yes")
  for about in ["cutting under", "other way"] { answer(second, about, "unsure") }
  second.click("Add to Job 1")
  first.set_storage_full(false)
  first.click("Try again")
  for tab in [first, second] {
    expect shown(tab) == stretched_ditch
    expect answers_shown(tab) == ["Yes", "Not sure", "Yes", "Not sure"]
  }
}

test "an addition's Undo that's waiting doesn't take away a Yes that another tab has given again" {
  set_time_limit(120s)
  (first, second) = (open_tab("/"), open_tab("/"))
  keep_ditch(first)
  enter_call(first, "2.37", "2.39", "20", "24")
  answer(first, "water", "yes")
  first.click("Add to Job 1")
  first.set_storage_full(true)
  first.click("Undo")
  second.set_storage_full(false)
  driving.open_job(second, 1)
  answer(second, "water", "yes")
  first.set_storage_full(false)
  first.click("Try again")
  expect answers_shown(second) == ["Yes", "No", "No", "No"]
}
