import test_tabs { css, open_tab }
import ../driving {
  answer, answers_shown, enter_tree_in_wires, is_told_to_call_911, place, responsible,
  safety_headline,
}

with test_tabs

test "the driveway's portion follows the answer about the driveway" {
  tab = open_tab("/")
  answer(tab, "Okafor driveway", "yes")
  expect responsible(tab)[..3]
    == ["Harlow County Highways", "Okafor Farm", "Harlow County Highways"]
  answer(tab, "Okafor driveway", "no")
  expect responsible(tab)[..2] == ["Harlow County Highways", "Town of Alder"]
  expect tab.texts(css(".verdicts b"))[0] == "MP 2.340–2.380 · 211 × 10 ft"
  answer(tab, "Okafor driveway", "unsure")
  expect responsible(tab)[1] == "Disputed: County or Okafor"
  expect tab.texts(css(".why"))[1]
    .starts_with("It isn't known yet whether this touches the Okafor driveway.")
}

test "the other side asks about its own driveway, and borrows no answer" {
  tab = open_tab("/")
  answer(tab, "Okafor driveway", "yes")
  tab.click("north side")
  expect tab.texts(css(".question p"))[3..] == ["Does it touch the Lindqvist driveway or its pipe?"]
  expect tab.count(css(".question .unsure input:checked")) == 4
}

test "a tree in the wires is the co-op's" {
  tab = open_tab("/")
  tab.click("Fallen tree")
  tab.click("north side")
  place(tab, "1.5", "1.505")
  answer(tab, "wires", "yes")
  expect responsible(tab) == ["Pine Fork Electric Co-op", "Harlow County Highways"]
}

test "a tree is still in the wires when its mileposts, side and road are corrected" {
  tab = open_tab("/")
  enter_tree_in_wires(tab)
  place(tab, "3.01", "3.015")
  expect is_told_to_call_911(tab)
  tab.click("north side")
  expect is_told_to_call_911(tab)
  tab.type("Road", "Quarry Road")
  expect is_told_to_call_911(tab) and responsible(tab) == []
  place(tab, "2", "2.005")
  expect is_told_to_call_911(tab)
  expect answers_shown(tab) == ["Yes", "Not sure", "Not sure"]
}

test "a reported danger keeps its question while the form can't be read" {
  tab = open_tab("/")
  enter_tree_in_wires(tab)
  tab.type("From milepost", "")
  expect tab.texts(css(".question p")) == ["Is it touching or pulling down any wires?"]
  expect answers_shown(tab) == ["Yes"]
  answer(tab, "wires", "unsure")
  expect tab.texts(css(".safety p")) == ["Not yet ruled out: a tree in the wires."]
  answer(tab, "wires", "yes")
  tab.type("From milepost", "3.1")
  expect is_told_to_call_911(tab)
}

test "a press on Not sure is an answer, though every question starts there" {
  tab = open_tab("/")
  tab.click("Fallen tree")
  answer(tab, "wires", "unsure")
  tab.click("Pothole")
  answer(tab, "other way", "no")
  expect tab.texts(css(".safety p")) == ["Not yet ruled out: a tree in the wires."]
}

test "a yes moves with the job, a no doesn't, and no place keeps its own answers" {
  tab = open_tab("/")
  enter_tree_in_wires(tab)
  for about in ["still fall", "other way"] { answer(tab, about, "no") }
  place(tab, "3.01", "3.015")
  expect answers_shown(tab) == ["Yes", "Not sure", "Not sure"]
  for about in ["wires", "still fall", "other way"] { answer(tab, about, "no") }
  expect safety_headline(tab) == "no danger to traffic reported"
  expect tab.texts(css(".message h3")) == ["Town of Alder"]
  place(tab, "3", "3.005")
  expect answers_shown(tab) == ["Not sure", "Not sure", "Not sure"]
}

test "a danger can be taken back while there's no place, but that clears no ground" {
  tab = open_tab("/")
  enter_tree_in_wires(tab)
  tab.type("From milepost", "")
  tab.press_in(css(".question .yes input"), "right")
  expect answers_shown(tab) == ["No"] and not is_told_to_call_911(tab)
  tab.type("From milepost", "3")
  expect answers_shown(tab) == ["Not sure", "Not sure", "Not sure"]
}

test "a new job leaves the wires behind, and Undo brings them back" {
  tab = open_tab("/")
  enter_tree_in_wires(tab)
  tab.click("New job")
  expect not is_told_to_call_911(tab) and answers_shown(tab) == []
  tab.click("Undo")
  expect tab.value("To milepost") == "3.005" and answers_shown(tab)[0] == "Yes"
  tab.click("Oak across the road")
  expect answers_shown(tab)[0] == "Not sure"
}

test "a driveway is asked about only once its permit has begun" {
  tab = open_tab("/")
  tab.click("Blocked pipe")
  tab.type("Road", "Heron Lake Road")
  place(tab, "1", "1.005")
  tab.click("north side")
  tab.type("Feet from center", "14")
  tab.type("Out to (feet)", "20")
  expect responsible(tab) == ["Disputed: County or Northfall"]
  expect tab.texts(css(".verdicts b")) == ["MP 1.000–1.005 · 26 × 6 ft"]
  answer(tab, "Northfall driveway", "yes")
  expect responsible(tab) == ["Northfall Timber"] and tab.has_text(css(".why"), "DP-38")
  expect tab.has_text(css(".questions"), "driveway")

  driving.date_it(tab, "2026-11-30")
  expect responsible(tab) == ["Harlow County Highways"]
  expect not tab.has_text(css(".questions"), "driveway")
}
