// The told marks in messages.stet, and their buttons.
import test_tabs { BrowserTab, css, open_tab, wait }
import ../driving {
  answer, changed, keep_ditch, listed_as, mark_told, marks_shown, to_stand_down, told,
}
import ../rules/parties { Party }
import ../other_tab

with test_tabs

test "only a kept job can be marked told, and copying doesn't mark it" {
  tab = open_tab("/")
  expect tab.count(css(".message footer")) == 0
  keep_ditch(tab)
  tab.click("Copy the message to Town of Alder")
  expect marks_shown(tab) == ["County", "Town", "Engineer"]
  tab.double_click("Mark told: Town of Alder")
  expect marks_shown(tab) == ["County", "Town: {told}", "Engineer"]
}

test "a told mark counts while its message reads as it did, and Undo doesn't erase it" {
  tab = open_tab("/")
  keep_ditch(tab)
  tab.type("Slide along the road", "2341")
  mark_told(tab, [:town])
  tab.click("Undo")
  expect marks_shown(tab) == ["County", "Town: {changed}", "Engineer"]
  tab.type("Slide along the road", "2341")
  expect marks_shown(tab).has("Town: {told}")
}

test "an answer unsettles just the messages that it changes" {
  tab = open_tab("/")
  keep_ditch(tab)
  mark_told(tab, [:county, :town, :engineer])
  expect listed_as(tab) == ("Waiting", "Nobody")
  answer(tab, "driveway", "yes")
  expect marks_shown(tab) == ["County: {changed}", "Town: {told}", "Okafor", "Engineer: {told}"]
  expect listed_as(tab) == ("Someone to tell", "County, Okafor")
  answer(tab, "driveway", "no")
  expect listed_as(tab) == ("Waiting", "Nobody")
  expect marks_shown(tab) == ["County: {told}", "Town: {told}", "Engineer: {told}"]
}

test "taking a told mark back leaves what the party was told before it" {
  set_time_limit(120s)
  tab = open_tab("/")
  keep_ditch(tab)
  mark_told(tab, [:county])
  answer(tab, "driveway", "yes")
  wait(24h)
  mark_told(tab, [:county])
  expect marks_shown(tab)[0] == "County: Told on Mar 2, 2027"
  tab.click("Take back the mark for Harlow County Highways")
  expect marks_shown(tab)[0] == "County: {changed}"
  answer(tab, "driveway", "no")
  expect marks_shown(tab)[0] == "County: {told}"
  wait(1s)
  tab.click("Take back the mark for Harlow County Highways")
  expect marks_shown(tab)[0] == "County"
}

const take_back = "Take back the mark for Town of Alder"

fn tell_town_twice(tab: BrowserTab) {
  driving.keep_waiting_ditch(tab)
  tab.type("To milepost", "2.42")
  mark_told(tab, [:town])
}

test "a double click or tap on Take back takes back one mark" {
  tab = open_tab("/")
  tell_town_twice(tab)
  if each(none, some(150ms), some(300ms)) is some(gap) {
    tab.resize(390, 800)
    tab.tap(take_back)
    wait(gap)
    tab.tap(take_back)
  } else {
    tab.resize(1280, 900)
    tab.double_click(take_back)
  }

  expect marks_shown(tab)[1] == "Town: {changed}"
  tab.type("To milepost", "2.38")
  expect marks_shown(tab)[1..] == ["Town: {to_stand_down}", "Engineer: {to_stand_down}"]
}

test "presses on Take back that are a second or more apart each count" {
  tab = open_tab("/")
  tell_town_twice(tab)
  tab.click(take_back)
  wait(each(1s, 2s))
  tab.click(take_back)
  expect marks_shown(tab)[1] == "Town"
}

// The county has two marks, the engineer has two and is to be stood down, and the town and Okafor
// have been stood down.
fn mark_a_lot(tab: BrowserTab) {
  keep_ditch(tab)
  answer(tab, "driveway", "yes")
  mark_told(tab, [:county, :town, :okafor, :engineer])
  tab.type("To milepost", "2.42")
  mark_told(tab, [:county, :engineer])
  tab.click("Mark secured")
  driving.place(tab, "2.3", "2.35")
  for party in [Party.town, Party.okafor] {
    wait(1s)
    mark_told(tab, [party])
  }
}

test "on any button for a mark, two presses within half a second do what one does" {
  set_time_limit(5m)
  tab = open_tab("/")
  mark_a_lot(tab)
  marked = driving.stored_job(tab, 1)
  tab.resize(each(390, 1280), 900)
  buttons = ["Mark secured", "Take back the secured mark"]
    + [Party.county, Party.engineer].map(party => "Mark told: {party.title}")
    + [Party.county, Party.engineer, Party.town, Party.okafor].map(
      party => "Take back the mark for {party.title}"
    )
  for button in buttons {
    var outcomes = List<Text>()
    for gaps in [List<Duration>(), [0ms], [490ms]] {
      wait(1s)
      other_tab.saves(tab, 1, marked)
      tab.hover(button)
      for gap in [0ms] + gaps {
        wait(gap)
        tab.pointer_down()
        tab.pointer_up()
      }

      outcomes.push(driving.stored_job(tab, 1))
    }

    expect outcomes[0] != marked
    expect (button, outcomes.count(outcome => outcome != outcomes[0])) == (button, 0)
  }
}
