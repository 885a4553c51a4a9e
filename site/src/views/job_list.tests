import json
import test_tabs { BrowserTab, css, open_tab }
import ../county/examples { Example }
import ../driving {
  answer, count_shown, in_hand, keep_ditch, keep_tree, letter_to, open_job, show_jobs,
}

import ../other_tab
import ../rules/fixtures
import ../rules/kept { Kept }
import ../rules/parties { Party }
import ../rules/outbox
import ../rules/portions
import ../rules/securing

with test_tabs

// The rows of a group, without their buttons.
fn rows_under(tab: BrowserTab, title: Str) -> List<Text> {
  cells = tab.texts(css("section[aria-label='{title}'] td:not(:last-child)"))
  cells.chunks(5).map(row => row.join(" | "))
}

test "an empty list says how to begin one" {
  tab = open_tab("/")
  show_jobs(tab)
  expect tab.has_text(css(".job-list"), "No jobs are kept yet")
    and count_shown(tab) == "0 to secure"
}

test "the most dangerous job comes first, and the list outlasts its tab" {
  first = open_tab("/")
  keep_ditch(first)
  for example in ["Camp gate pipe", "Nobody's pothole"] {
    first.click(example)
    first.click("Keep this job")
  }

  keep_tree(first)
  expect count_shown(first) == "3 to secure"
  first.click("Record book")
  expect count_shown(first) == "3 to secure"
  first.close()

  tab = open_tab("/")
  show_jobs(tab)
  expect rows_under(tab, "Secure the site") == [
    "Job 4: Fallen tree Wires | Mill Creek Road, MP 3.000–3.005 | Mar 1, 2027 | Secure the site first | Electric, Town",
    "Job 3: Pothole Disputed | Heron Lake Road, MP 1.295–1.310 | Mar 1, 2027 | Secure the site first | County, Engineer",
    "Job 2: Blocked pipe | Heron Lake Road, MP 0.596–0.604 | Mar 1, 2027 | Secure the site until you've checked it | County",
  ]
  expect rows_under(tab, "Someone to tell") == [
    "Job 1: Washed-out ditch Disputed | Mill Creek Road, MP 2.340–2.430 | Mar 1, 2027 | No danger to traffic reported | County, Town, Engineer",
  ]
  tab.click("Open Job 4")
  expect in_hand(tab) == "Job 4" and driving.answers_shown(tab) == ["Yes", "No", "No"]
  expect driving.is_told_to_call_911(tab)
  for party in [Party.electric, Party.town] {
    expect letter_to(tab, party).ends_with("Our job number is 4.")
  }
}

test "an unfinished job's row gives what it can" {
  tab = open_tab("/")
  tab.click("New job")
  tab.click("Keep this job")
  tab.click("New job")
  driving.place(tab, "2", "2.1")
  tab.click("Keep this job")
  keep_tree(tab)
  tab.type("To milepost", "30.5")
  tab.type("Date found", "")
  show_jobs(tab)
  expect rows_under(tab, "Secure the site") == [
    "Job 3: Fallen tree Wires | Mill Creek Road, MP 3–30.5 | No date | Secure the site first | Unfinished. Mill Creek Road runs from milepost 0 to 3.600.",
    "Job 1: Washed-out ditch | Mill Creek Road, no mileposts | Mar 1, 2027 | Secure the site until you've checked it | Unfinished. Enter the milepost where it starts.",
    "Job 2: Washed-out ditch | Mill Creek Road, MP 2.000–2.100 | Mar 1, 2027 | Secure the site until you've checked it | Unfinished. Enter its distance from the centerline.",
  ]
}

// Looks at the list, and returns the badges on its rows.
fn badges(tab: BrowserTab) -> List<Text> {
  show_jobs(tab)
  shown = tab.texts(css(".job-list .badge"))
  tab.click("Settle a job")
  shown
}

// The oak is disputed while the co-op's permit waits on the question about wires.
test "a row says Secured while that mark counts, and Wires while they're answered yes" {
  tab = open_tab("/")
  tab.click("Oak across the road")
  tab.click("Keep this job")
  expect badges(tab) == ["Disputed"]
  answer(tab, "wires", "yes")
  expect badges(tab) == ["Wires"]
  tab.click("Mark secured")
  expect badges(tab) == ["Wires", "Secured"]
  tab.type("Feet north of center", "60")
  expect badges(tab) == ["Wires"]
  tab.type("Feet north of center", "")
  expect badges(tab) == ["Wires"]
  tab.type("Feet north of center", "52")
  answer(tab, "wires", "unsure")
  expect badges(tab) == ["Secured", "Disputed"]
  answer(tab, "still fall", "yes")
  expect badges(tab) == ["Disputed"]
}

// Opens a browser that already has jobs 1 to `count`.
fn open_with(count: Int, job_numbered: fn(Int) -> Kept) -> BrowserTab {
  tab = open_tab("/")
  for number in 1..=count {
    other_tab.saves_unheard(tab, number, json.encode(job_numbered(number)))
  }

  tab.reload()
  tab
}

// Returns false if there's no such page.
fn turn_to(tab: BrowserTab, which: Str) -> Bool {
  button = css(".to_secure [aria-label='{which} page']")
  if tab.count(button) == 0 or tab.is_disabled(button) { return false }
  tab.click(button)
  true
}

// The jobs to secure, from the first page to the last.
fn within_reach(tab: BrowserTab) -> List<Text> {
  while turn_to(tab, "Previous") {}
  var listed = tab.texts(css(".to_secure .title"))
  while turn_to(tab, "Next") { listed.extend(tab.texts(css(".to_secure .title"))) }
  listed
}

// The examples take turns. Every job's parties have been told, and every fourth site is secured.
fn storm_job(number: Int) -> Kept {
  today = fixtures.date("2027-03-01")
  var kept = Kept { number, form: Example.all[number % 6].entry(today) }
  :ready(found) = kept.form.read(today) else panic("an example can't be read")
  for message in outbox.of_kept(kept, found, portions.divide(book.all, found)) {
    kept.told[message.party] = [message.told_on(today)]
  }

  if number % 4 == 0 { kept.secured = securing.mark(found, today) }
  kept
}

test "200 jobs fit a phone, and the pages of a group hold all its jobs in order" {
  set_time_limit(120s)
  tab = open_with(200, storm_job)
  tab.resize(320, 568)
  expect not tab.overflows_horizontally(css("html"))
  show_jobs(tab)
  expect count_shown(tab) == "150 to secure"
  for part in ["html", "[role=tablist]"] { expect not tab.overflows_horizontally(css(part)) }

  // The oak and the two lots of potholes are on the road.
  unsecured = List.filled_by(200, at => at + 1).filter(number => number % 4 != 0)
  in_order = unsecured.filter(number => number % 6 is 1 | 2 | 5)
    + unsecured.filter(number => number % 6 is 0 | 3 | 4)
  expect within_reach(tab).map(title => "{title.cut(':').0}")
    == in_order.map(number => "Job {number}")

  tab.resize(844, 390)
  expect tab.bounding_boxes(css(".buttons")).all(box => box.x + box.width <= 844.0 - 16.0)
  tab.resize(320, 568)
  tab.click("Open Job 198")
  expect in_hand(tab) == "Job 198"
  for part in ["html", ".job-bar"] { expect not tab.overflows_horizontally(css(part)) }
}

test "among 200 jobs, a call as big as the whole road changes just the one that it's added to" {
  set_time_limit(120s)
  tab = open_with(200, storm_job)
  driving.place(tab, "0", "3.6")
  tab.click("both sides")
  for side in ["north", "south"] { tab.type("Feet {side} of center", "100") }
  tab.click("Add to Job 198")
  expect in_hand(tab) == "Job 198" and tab.value("To milepost") == "3.6"
  for number in 1..=200 {
    expect (driving.stored_job(tab, number) == json.encode(storm_job(number))) == (number != 198)
  }

  expect tab.stored(:unsent, "kept/201") is none
}

test "clicking and typing at random in a kept job, with a second tab open, breaks nothing" {
  set_time_limit(120s)
  tab = open_with(4, storm_job)
  other = open_tab("/")
  open_job(tab, 4)
  tab.run_random_steps(60)
  tab.reload()
  for one in [tab, other] { show_jobs(one) }
  expect tab.texts(css(".job-list td")) == other.texts(css(".job-list td"))
}

// Job 1 is in the wires.
fn oak_job(number: Int) -> Kept {
  var form = Example.oak.entry(fixtures.date("2027-03-01"))
  if number == 1 { form = fixtures.answered(form, :hazard(:wires), :yes) }
  Kept { number, form }
}

fn oaks(count: Int, without: Int = 0) -> List<Text> {
  numbers = List.filled_by(count, at => at + 1).filter(number => number != without)
  numbers.map(number => "Job {number}: Fallen tree")
}

test "26 jobs at 10 to a page can all be reached once one is deleted, or secured in another tab" {
  set_time_limit(120s)
  (gone, is_deleted) = each((26, true), (2, true), (26, false))
  tab = open_with(26, oak_job)
  show_jobs(tab)
  tab.type(css(".to_secure select"), "10")
  if gone == 26 { expect turn_to(tab, "Next") and turn_to(tab, "Next") }
  if is_deleted {
    tab.click("Delete Job {gone}")
    tab.click(css("dialog button", text: "Delete"))
  } else {
    other = open_tab("/")
    show_jobs(other)
    expect turn_to(other, "Next")
    other.click("Open Job {gone}")
    other.click("Mark secured")
  }

  expect tab.texts(css(".to_secure h2")) == ["Secure the site (25)"]
  expect within_reach(tab) == oaks(26, without: gone)
}

test "at any page size, every job is within reach as another tab shrinks or grows its group" {
  set_time_limit(5m)
  tab = open_with(26, oak_job)
  show_jobs(tab)
  tab.type(css(".to_secure select"), each("10", "25", "50"))

  // Each look leaves the list on its last page.
  for count in [51, 50, 26, 25, 21, 20, 11, 10, 1, 11, 25, 26, 51, 3] {
    for number in 1..=51 {
      text = if number <= count { json.encode(oak_job(number)) } else { other_tab.deleted }
      if tab.stored(:unsent, "kept/{number}") != text { other_tab.saves(tab, number, text) }
    }

    expect within_reach(tab) == oaks(count)
  }
}
