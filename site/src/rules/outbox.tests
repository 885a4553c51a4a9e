import test_tabs { BrowserTab, css, open_tab, wait }
import ../driving { answer, keep_ditch, letter_to, mark_told, marks_shown }

with test_tabs

const told = "Told on Mar 1, 2027"
const changed = "Changed since told"
const to_stand_down = "Not yet stood down"

test "only a kept job can be marked told, and copying doesn't mark it" {
  tab = open_tab("/")
  expect tab.count(css(".message footer")) == 0
  keep_ditch(tab)
  tab.click("Copy the message to Town of Alder")
  expect marks_shown(tab) == ["County", "Town", "Engineer"]
  tab.double_click("Mark told: Town of Alder")
  expect marks_shown(tab) == ["County", "Town: {told}", "Engineer"]
}

test "a told mark counts while its message reads as it did, and Undo doesn't erase it" {
  tab = open_tab("/")
  keep_ditch(tab)
  tab.type("Slide along the road", "2341")
  mark_told(tab, [:town])
  tab.click("Undo")
  expect marks_shown(tab) == ["County", "Town: {changed}", "Engineer"]
  tab.type("Slide along the road", "2341")
  expect marks_shown(tab).has("Town: {told}")
}

test "taking a told mark back leaves what the party was told before it" {
  set_time_limit(120s)
  tab = open_tab("/")
  keep_ditch(tab)
  mark_told(tab, [:county])
  answer(tab, "driveway", "yes")
  wait(24h)
  mark_told(tab, [:county])
  expect marks_shown(tab)[0] == "County: Told on Mar 2, 2027"
  tab.click("Take back the mark for Harlow County Highways")
  expect marks_shown(tab)[0] == "County: {changed}"
  answer(tab, "driveway", "no")
  expect marks_shown(tab)[0] == "County: {told}"
  wait(1s)
  tab.click("Take back the mark for Harlow County Highways")
  expect marks_shown(tab)[0] == "County"
}

test "a stand-down comes last, and still warns of the wires" {
  tab = open_tab("/")
  tab.click("Oak across the road")
  answer(tab, "wires", "yes")
  tab.click("Keep this job")
  mark_told(tab, [:electric, :county, :baptiste])
  tab.type("Feet north of center", "40")
  expect marks_shown(tab) == ["Electric: {changed}", "County: {told}", "Baptiste: {to_stand_down}"]
  expect letter_to(tab, :baptiste)
    == [
      "DANGER TO TRAFFIC. There is damage in a lane or on the shoulder and a tree in the wires.",
      "The site must be secured first, whoever owns it.",
      "KEEP AWAY from every part of the tree until the electric co-op says the wires are dead.",
      "Marie Baptiste: we told you of a job on Mill Creek Road at MP 1.870–1.876.",
      "No part of that job concerns you now. Our job number is 1.",
    ].join(" ")
}

test "a stand-down names the place that was told, and its mark can be taken back" {
  tab = open_tab("/")
  keep_ditch(tab)
  mark_told(tab, [:town])
  tab.type("Road", "Quarry Road")
  driving.place(tab, "0.5", "0.6")
  expect letter_to(tab, :town).contains("on Mill Creek Road at MP 2.340–2.430.")
  mark_told(tab, [:town])
  expect marks_shown(tab) == ["County"]
  expect tab.texts(css(".stood-down")) == ["Town of Alder was stood down on Mar 1, 2027. Take back"]
  tab.click("Take back the mark for Town of Alder")
  expect marks_shown(tab) == ["County", "Town: {to_stand_down}"]
  wait(1s)
  tab.click("Take back the mark for Town of Alder")
  expect marks_shown(tab) == ["County"] and tab.count(css(".stood-down")) == 0
}

test "a double press doesn't mark the stand-down that moves into the first one's place" {
  tab = open_tab("/")
  keep_ditch(tab)
  mark_told(tab, [:town, :engineer])
  tab.type("To milepost", "2.38")
  tab.resize(1280, 900)
  tab.double_click("Mark told: Town of Alder")
  expect marks_shown(tab) == ["County", "Engineer: {to_stand_down}"]
}

fn doubt_wires_once_told(tab: BrowserTab) {
  driving.keep_tree(tab)
  tab.click("Mark secured")
  mark_told(tab, [:electric, :town])
  expect driving.listed_as(tab).0 == "Waiting"
  answer(tab, "wires", "unsure")
}

test "a co-op that was called out is asked to check wires that are now Not sure" {
  tab = open_tab("/")
  doubt_wires_once_told(tab)
  expect marks_shown(tab) == ["Electric: {changed}", "Town: {changed}"]
  expect letter_to(tab, :electric)
    == [
      "Danger to traffic isn't ruled out yet, so the site must be secured first.",
      "Pine Fork line desk: on Mar 1, 2027, a county crew found a fallen tree on Mill Creek Road",
      "at MP 3.000–3.005, 18–26 ft south of center.",
      "Wires aren't ruled out. Please come and check, and call 555-0100 with what you find.",
      "Our job number is 1.",
    ].join(" ")
  expect driving.listed_as(tab) == ("Someone to tell", "Electric, Town")
  mark_told(tab, [:electric, :town])
  tab.reload()
  expect marks_shown(tab) == ["Electric: {told}", "Town: {told}"]
  expect driving.listed_as(tab).0 == "Waiting"
}

test "a No stands the co-op down, and it isn't asked to check wires after that, or if never told" {
  tab = open_tab("/")
  doubt_wires_once_told(tab)
  mark_told(tab, [:electric, :town])
  answer(tab, "wires", "no")
  expect marks_shown(tab) == ["Town: {changed}", "Electric: {to_stand_down}"]
  mark_told(tab, [:electric])
  answer(tab, "wires", "unsure")
  expect marks_shown(tab) == ["Town: {told}"]

  tab.click("New job")
  driving.enter_tree_in_wires(tab)
  answer(tab, "wires", "unsure")
  tab.click("Keep this job")
  expect driving.in_hand(tab) == "Job 2" and marks_shown(tab) == ["Town"]
}

test "a No about wires that has lapsed has the co-op check them, while they're asked about" {
  tab = open_tab("/")
  doubt_wires_once_told(tab)
  tab.click("Pothole")
  expect letter_to(tab, :electric).contains("Please come and check")
  tab.click("Fallen tree")
  answer(tab, "wires", "no")
  tab.type("To milepost", "3.01")
  expect letter_to(tab, :electric)
    .contains("MP 3.000–3.010, 18–26 ft south of center. Wires aren't")
  tab.click("Pothole")
  expect marks_shown(tab).last() == "Electric: {to_stand_down}"
}

const take_back = "Take back the mark for Town of Alder"

fn tell_town_twice(tab: BrowserTab) {
  driving.keep_waiting_ditch(tab)
  tab.type("To milepost", "2.42")
  mark_told(tab, [:town])
}

test "a double click or tap on Take back takes back one mark" {
  tab = open_tab("/")
  tell_town_twice(tab)
  if each(none, some(150ms), some(300ms)) is some(gap) {
    tab.resize(390, 800)
    tab.tap(take_back)
    wait(gap)
    tab.tap(take_back)
  } else {
    tab.resize(1280, 900)
    tab.double_click(take_back)
  }

  expect marks_shown(tab)[1] == "Town: {changed}"
  tab.type("To milepost", "2.38")
  expect marks_shown(tab)[1..] == ["Town: {to_stand_down}", "Engineer: {to_stand_down}"]
}

test "presses on Take back that are a second or more apart each count" {
  tab = open_tab("/")
  tell_town_twice(tab)
  tab.click(take_back)
  wait(each(1s, 2s))
  tab.click(take_back)
  expect marks_shown(tab)[1] == "Town"
}

// The county has two marks, the engineer has two and is to be stood down, and the town and Okafor
// have been stood down.
fn mark_a_lot(tab: BrowserTab) {
  keep_ditch(tab)
  answer(tab, "driveway", "yes")
  mark_told(tab, [:county, :town, :okafor, :engineer])
  tab.type("To milepost", "2.42")
  mark_told(tab, [:county, :engineer])
  tab.click("Mark secured")
  driving.place(tab, "2.3", "2.35")
  for party in [Party.town, Party.okafor] {
    wait(1s)
    mark_told(tab, [party])
  }
}

test "on any button for a mark, two presses within half a second do what one does" {
  set_time_limit(5m)
  tab = open_tab("/")
  mark_a_lot(tab)
  marked = driving.stored_job(tab, 1)
  tab.resize(each(390, 1280), 900)
  buttons = ["Mark secured", "Take back the secured mark"]
    + [Party.county, Party.engineer].map(party => "Mark told: {party.title}")
    + [Party.county, Party.engineer, Party.town, Party.okafor].map(
      party => "Take back the mark for {party.title}"
    )
  for button in buttons {
    var outcomes = List<Text>()
    for gaps in [List<Duration>(), [0ms], [490ms]] {
      wait(1s)
      tab.store(:unsent, "kept/1", marked)
      tab.hover(button)
      for gap in [0ms] + gaps {
        wait(gap)
        tab.pointer_down()
        tab.pointer_up()
      }

      outcomes.push(driving.stored_job(tab, 1))
    }

    expect outcomes[0] != marked
    expect (button, outcomes.count(outcome => outcome != outcomes[0])) == (button, 0)
  }
}

test "taking back the co-op's stand-down while wires are Not sure asks it to come and check" {
  tab = open_tab("/")
  driving.keep_tree(tab)
  mark_told(tab, [:electric, :town])
  answer(tab, "wires", "no")
  mark_told(tab, [:electric])
  answer(tab, "wires", "unsure")
  expect marks_shown(tab) == ["Town: {changed}"]
  tab.click("Take back the mark for Pine Fork Electric Co-op")
  expect marks_shown(tab) == ["Electric: {changed}", "Town: {changed}"]
  expect letter_to(tab, :electric).contains("Please come and check")
}
