// The stand-downs in messages.stet, and the check of the wires that can take the co-op's place.
import test_tabs { BrowserTab, css, open_tab, wait }
import ../driving {
  answer, changed, keep_ditch, letter_to, listed_as, mark_told, marks_shown, to_stand_down, told,
}
import ../rules/parties { Party }

with test_tabs

test "those who drop out are stood down, and then count as never told" {
  tab = open_tab("/")
  keep_ditch(tab)
  mark_told(tab, [:county, :town, :engineer])
  tab.type("To milepost", "2.38")
  expect tab.texts(css(".verdicts b")) == ["MP 2.340–2.380 · 211 × 10 ft"]
  expect driving.responsible(tab) == ["Harlow County Highways"]
  expect marks_shown(tab)
    == ["County: {changed}", "Town: {to_stand_down}", "Engineer: {to_stand_down}"]
  for party in [Party.town, Party.engineer] {
    expect letter_to(tab, party).contains("Mill Creek Road at MP 2.340–2.430")
  }

  mark_told(tab, [:county, :town])
  expect listed_as(tab) == ("Someone to tell", "Engineer") and not tab.is_visible("Close Job 1")
  mark_told(tab, [:engineer])
  expect marks_shown(tab) == ["County: {told}"] and listed_as(tab) == ("Waiting", "Nobody")
  expect tab.is_visible("Close Job 1")
  tab.type("To milepost", "2.43")
  expect marks_shown(tab) == ["County: {changed}", "Town", "Engineer"]
  expect listed_as(tab) == ("Someone to tell", "County, Town, Engineer")
}

test "a stand-down comes last, and still warns of the wires" {
  tab = open_tab("/")
  tab.click("Oak across the road")
  answer(tab, "wires", "yes")
  tab.click("Keep this job")
  mark_told(tab, [:electric, :county, :baptiste])
  tab.type("Feet north of center", "40")
  expect marks_shown(tab) == ["Electric: {changed}", "County: {told}", "Baptiste: {to_stand_down}"]
  expect letter_to(tab, :baptiste)
    == [
      "DANGER TO TRAFFIC. There is damage in a lane or on the shoulder and a tree in the wires.",
      "The site must be secured first, whoever owns it.",
      "KEEP AWAY from every part of the tree until the electric co-op says the wires are dead.",
      "Marie Baptiste: we told you of a job on Mill Creek Road at MP 1.870–1.876.",
      "No part of that job concerns you now. Our job number is 1.",
    ].join(" ")
}

test "a stand-down names the place that was told, and its mark can be taken back" {
  tab = open_tab("/")
  keep_ditch(tab)
  mark_told(tab, [:town])
  tab.type("Road", "Quarry Road")
  driving.place(tab, "0.5", "0.6")
  expect letter_to(tab, :town).contains("on Mill Creek Road at MP 2.340–2.430.")
  mark_told(tab, [:town])
  expect marks_shown(tab) == ["County"]
  expect tab.texts(css(".stood-down")) == ["Town of Alder was stood down on Mar 1, 2027. Take back"]
  tab.click("Take back the mark for Town of Alder")
  expect marks_shown(tab) == ["County", "Town: {to_stand_down}"]
  wait(1s)
  tab.click("Take back the mark for Town of Alder")
  expect marks_shown(tab) == ["County"] and tab.count(css(".stood-down")) == 0
}

test "a double press doesn't mark the stand-down that moves into the first one's place" {
  tab = open_tab("/")
  keep_ditch(tab)
  mark_told(tab, [:town, :engineer])
  tab.type("To milepost", "2.38")
  tab.resize(1280, 900)
  tab.double_click("Mark told: Town of Alder")
  expect marks_shown(tab) == ["County", "Engineer: {to_stand_down}"]
}

fn doubt_wires_once_told(tab: BrowserTab) {
  driving.keep_tree(tab)
  tab.click("Mark secured")
  mark_told(tab, [:electric, :town])
  expect driving.listed_as(tab).0 == "Waiting"
  answer(tab, "wires", "unsure")
}

test "a co-op that was called out is asked to check wires that are now Not sure" {
  tab = open_tab("/")
  doubt_wires_once_told(tab)
  expect marks_shown(tab) == ["Electric: {changed}", "Town: {changed}"]
  expect letter_to(tab, :electric)
    == [
      "Danger to traffic isn't ruled out yet, so the site must be secured first.",
      "Pine Fork line desk: on Mar 1, 2027, a county crew found a fallen tree on Mill Creek Road",
      "at MP 3.000–3.005, 18–26 ft south of center.",
      "Wires aren't ruled out. Please come and check, and call 555-0100 with what you find.",
      "Our job number is 1.",
    ].join(" ")
  expect driving.listed_as(tab) == ("Someone to tell", "Electric, Town")
  mark_told(tab, [:electric, :town])
  tab.reload()
  expect marks_shown(tab) == ["Electric: {told}", "Town: {told}"]
  expect driving.listed_as(tab).0 == "Waiting"
}

test "a No stands the co-op down, and it isn't asked to check wires after that, or if never told" {
  tab = open_tab("/")
  doubt_wires_once_told(tab)
  mark_told(tab, [:electric, :town])
  answer(tab, "wires", "no")
  expect marks_shown(tab) == ["Town: {changed}", "Electric: {to_stand_down}"]
  mark_told(tab, [:electric])
  answer(tab, "wires", "unsure")
  expect marks_shown(tab) == ["Town: {told}"]

  tab.click("New job")
  driving.enter_tree_in_wires(tab)
  answer(tab, "wires", "unsure")
  tab.click("Keep this job")
  expect driving.in_hand(tab) == "Job 2" and marks_shown(tab) == ["Town"]
}

test "a No about wires that has lapsed has the co-op check them, while they're asked about" {
  tab = open_tab("/")
  doubt_wires_once_told(tab)
  tab.click("Pothole")
  expect letter_to(tab, :electric).contains("Please come and check")
  tab.click("Fallen tree")
  answer(tab, "wires", "no")
  tab.type("To milepost", "3.01")
  expect letter_to(tab, :electric)
    .contains("MP 3.000–3.010, 18–26 ft south of center. Wires aren't")
  tab.click("Pothole")
  expect marks_shown(tab).last() == "Electric: {to_stand_down}"
}

test "taking back the co-op's stand-down while wires are Not sure asks it to come and check" {
  tab = open_tab("/")
  driving.keep_tree(tab)
  mark_told(tab, [:electric, :town])
  answer(tab, "wires", "no")
  mark_told(tab, [:electric])
  answer(tab, "wires", "unsure")
  expect marks_shown(tab) == ["Town: {changed}"]
  tab.click("Take back the mark for Pine Fork Electric Co-op")
  expect marks_shown(tab) == ["Electric: {changed}", "Town: {changed}"]
  expect letter_to(tab, :electric).contains("Please come and check")
}
