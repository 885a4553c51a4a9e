import clock { FakeClock }
import test_tabs { css, open_tab }
import ./driving { answer, place, responsible }

with test_tabs

test "the page opens on the ditch that runs past a driveway to the town line" {
  tab = open_tab("/")
  expect responsible(tab) == [
    "Harlow County Highways", "Disputed: County or Okafor", "Harlow County Highways",
    "Town of Alder", "Disputed: County or Town", "Town of Alder",
  ]
  expect tab.texts(css(".verdicts .pin")) == ["1", "2", "3", "4", "5", "6"]
  expect tab.texts(css(".verdicts b")) == [
    "MP 2.340–2.355 · 79 × 10 ft", "MP 2.355–2.365 · 53 × 10 ft", "MP 2.365–2.380 · 79 × 10 ft",
    "MP 2.380–2.400 · 106 × 10 ft", "MP 2.400–2.410 · 53 × 10 ft", "MP 2.410–2.430 · 105 × 10 ft",
  ]
}

test "the README's example runs as shown, in winter and in summer" with Clock = FakeClock() {
  Clock.jump_after(0s, 24h * each(0, 120, 365 * 10))
  tab = open_tab("/")
  tab.click("New job")
  tab.click("Washed-out ditch")
  tab.type("Road", "Mill Creek Road")
  place(tab, "2.36", "2.39")
  tab.click("south side")
  tab.type("Feet from center", "17")
  tab.type("Out to (feet)", "27")
  driving.date_it(tab, "2026-12-01")
  driving.rule_out_hazards(tab)
  expect responsible(tab)[0] == "Disputed: County or Okafor"
  answer(tab, "Okafor driveway", "yes")
  expect driving.safety_headline(tab) == "no danger to traffic reported"
  expect responsible(tab) == ["Okafor Farm", "Harlow County Highways", "Town of Alder"]
  expect tab.texts(css(".verdicts b"))
    == ["MP 2.360–2.365 · 26 × 10 ft", "MP 2.365–2.380 · 79 × 10 ft", "MP 2.380–2.390 · 53 × 10 ft"]
  for at, record in ["DP-33", "RW-102", "AG-11"] {
    expect tab.texts(css(".why"))[at].contains(record)
  }

  tab.click("Copy the message to Town of Alder")
  expect tab.copied() == """
    Alder public works: on Dec 1, 2026, a county crew found a washed-out ditch on Mill Creek Road at MP 2.360–2.390.

    By the county's records, this is your job:
    • MP 2.380–2.390, 17–27 ft south of center (53 × 10 ft). An agreement covers ditches and pipes here (AG-11, Winter plow turnaround).

    Please tell us at 555-0100 when your crew can get to it.
    """
}

test "the town's winter agreement holds only for its dates" with Clock = FakeClock() {
  Clock.jump_after(0s, 24h * 365 * 8)  // By 2035, all of these days have come.
  tab = open_tab("/")
  place(tab, "2.385", "2.395")
  for day in ["2027-04-16", "2027-10-31", "2024-03-01", "2034-11-01"] {
    tab.type("Date found", day)
    tab.press("enter")
    expect responsible(tab) == ["Harlow County Highways"]
  }

  tab.type("Date found", "2027-03-01")
  tab.press("enter")
  expect responsible(tab) == ["Town of Alder"]
}

test "the town's winter agreement holds only for its side and its work" {
  tab = open_tab("/")
  place(tab, "2.385", "2.395")
  tab.type("Date found", "2024-03-01")
  tab.click("Today")
  expect responsible(tab) == ["Town of Alder"]
  tab.click("north side")
  expect responsible(tab) == ["Harlow County Highways"]
  tab.click("south side")
  tab.click("Fallen tree")
  expect responsible(tab) == ["Harlow County Highways"]
  tab.click("Blocked pipe")
  expect responsible(tab) == ["Town of Alder"]
}

test "damage across the road is split at each boundary" {
  tab = open_tab("/")
  tab.type("Road", "Heron Lake Road")
  place(tab, "1.7", "1.71")
  tab.click("both sides")
  tab.type("Feet north of center", "30")
  tab.type("Feet south of center", "28")
  expect responsible(tab)
    == ["Northfall Timber", "Harlow County Highways", "Disputed: County or Camp", "Camp Heron"]
  expect tab.texts(css(".verdicts .place span")) == [
    "25–30 ft north of center",
    "25 ft north to 17 ft south of center",
    "17–25 ft south of center",
    "25–28 ft south of center",
  ]
}

test "a milepost that's off the road gets a correction, and no stale answer" {
  tab = open_tab("/")
  tab.type("To milepost", "24.3")
  expect tab.texts(css(".correction")) == ["Mill Creek Road runs from milepost 0 to 3.600."]
  expect tab.attribute("To milepost", "aria-invalid") == "true"
  expect responsible(tab) == []
  tab.type("To milepost", "")
  expect tab.texts(css(".verdicts b")) == ["MP 2.340 · 1 × 10 ft"]
}

test "a job and its answers outlast a reload, but another tab has its own" {
  tab = open_tab("/")
  place(tab, "2.356", "2.36")
  answer(tab, "driveway", "yes")
  tab.reload()
  expect responsible(tab) == ["Okafor Farm"]
  expect open_tab("/").value("From milepost") == "2.34"
}

test "a job that the first version saved still opens, with its answers" {
  tab = open_tab("/")
  fields = `"work":"tree","road":"mill_creek","from":"3","to":"3.005","side":"right","first_offset":"18","second_offset":"26","date":"2027-03-01"`
  reply = `"question":{"hazard":"wires"},"answer":"no","road":"mill_creek","work":"tree","area":{"along":{"from":15840,"to":15866},"across":{"from":18,"to":26}}`
  tab.store(:session, "job", "\{{fields},\"replies\":[\{{reply}}]}")
  tab.reload()
  expect responsible(tab) == ["Town of Alder"]
  expect driving.answers_shown(tab) == ["No", "Not sure", "Not sure"]
}

test "the page works when nothing can be saved" {
  tab = open_tab("/")
  tab.set_storage_full(true)
  place(tab, "3", "3.1")
  expect responsible(tab) == ["Town of Alder"]
}

test "the answer says which date it's for, even while that is being retyped" {
  tab = open_tab("/")
  tab.press_in("Date found", "backspace")
  expect tab.is_visible("Washed-out ditch on Mill Creek Road, Mar 1, 2027")
  tab.press("0")
  tab.press("2")
  expect tab.is_visible("Washed-out ditch on Mill Creek Road, Feb 1, 2027")
  tab.type("Date found", "")
  expect tab.texts(css(".correction")) == ["Enter the date it was found."]
  expect responsible(tab) == []
}

test "all three screens fit a phone, even with damage along the whole road" {
  tab = open_tab("/")
  tab.resize(360, 740)
  place(tab, "0", "3.6")
  tab.click("both sides")
  expect not tab.overflows_horizontally(css("html"))
  tab.click("Keep this job")
  driving.show_jobs(tab)
  expect tab.is_visible("Open Job 1") and not tab.overflows_horizontally(css("html"))
  tab.click("Record book")
  expect not tab.overflows_horizontally(css("html"))
}

test "clicking and typing at random breaks nothing" {
  set_time_limit(120s)
  open_tab("/").run_random_steps(80)
}
