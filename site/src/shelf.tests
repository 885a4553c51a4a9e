import clock { FakeClock }
import random
import test_tabs { BrowserTab, css, open_tab, wait }
import ./driving {
  answer, answers_shown, in_hand, keep_ditch, keep_tree, mark_told, open_job, show_jobs, stored_job,
  told,
}
import ./other_tab

with test_tabs

test "a kept job's messages end with its number, and its changes outlast a reload" {
  tab = open_tab("/")
  expect not tab.has_text(css(".letter"), "Our job number")
  keep_ditch(tab)
  keep_tree(tab)
  tab.type("To milepost", "3.01")
  tab.reload()
  expect in_hand(tab) == "Job 2" and tab.value("To milepost") == "3.01"
  expect tab.texts(css(".letter")).map(letter => letter.ends_with(" Our job number is 2."))
    == [true, true]
}

test "with the storage full, keeping says so, uses no number, and leaves the job in hand" {
  tab = open_tab("/")
  tab.click("Camp gate pipe")
  tab.set_storage_full(true)
  tab.click("Keep this job")
  expect tab.has_text(css(".toast"), "This job couldn't be saved")
  expect in_hand(tab) == "" and tab.value("From milepost") == "0.596"
  tab.set_storage_full(false)
  tab.click("Keep this job")
  expect in_hand(tab) == "Job 1"
}

test "a danger that can't be saved still gets its advice, and is saved on another try" {
  tab = open_tab("/")
  keep_ditch(tab)
  own = stored_job(tab, 1)
  tab.set_storage_full(true)
  answer(tab, "water", "yes")
  expect driving.safety_headline(tab) == "secure the site first" and stored_job(tab, 1) == own
  tab.click("Record book")
  expect tab.has_text(css(".unsaved"), "Your changes to Job 1 couldn't be saved")
  tab.set_storage_full(false)
  tab.click("Try again")
  expect tab.count(css(".unsaved")) == 0
  tab.reload()
  expect driving.safety_headline(tab) == "secure the site first"
}

test "two tabs share one list, and neither undoes the other's work" {
  (first, second) = (open_tab("/"), open_tab("/"))
  keep_ditch(first)
  keep_tree(second)
  expect (in_hand(first), in_hand(second)) == ("Job 1", "Job 2")
  open_job(second, 1)
  mark_told(second, [:town])
  mark_told(first, [:county])
  for tab in [first, second] {
    show_jobs(tab)
    expect tab.texts(css(".title")) == ["Job 2: Fallen tree", "Job 1: Washed-out ditch"]
    expect tab.texts(css(".untold")) == ["Electric, Town", "Engineer"]
  }

  before = [1, 2].map(number => stored_job(first, number))
  first.click("Settle a job")
  first.click("Camp gate pipe")
  answer(first, "water", "yes")
  expect [1, 2].map(number => stored_job(second, number)) == before
}

test "a tab that has missed another's save undoes none of it" {
  tab = open_tab("/")
  keep_ditch(tab)
  elsewhere = other_tab.made_dangerous(stored_job(tab, 1))
  other_tab.saves_unheard(tab, 1, elsewhere)
  other_tab.saves_unheard(tab, 2, other_tab.renumbered(elsewhere, 2))
  tab.click("Blocked pipe")
  expect driving.stored_without_turns(tab, 1)
    == other_tab.edited(elsewhere, form => Entry { ..form, work: :pipe })
  keep_tree(tab)
  expect in_hand(tab) == "Job 3"
}

fn has_notice(tab: BrowserTab) -> Bool { tab.count(css(".unsaved")) > 0 }

test "an older No that's waiting gives way to another tab's Yes, and the other Nos are saved" {
  (first, second) = (open_tab("/"), open_tab("/"))
  first.click("Keep this job")
  first.set_storage_full(true)
  driving.rule_out_hazards(first)
  answer(first, "driveway", "no")
  first.set_storage_full(false)
  open_job(second, 1)
  answer(second, "water", "yes")
  expect answers_shown(first) == ["Yes", "No", "No", "No"]
  expect driving.safety_headline(first) == "secure the site first" and has_notice(first)
  first.click("Try again")
  for _ in 0..2 {
    for tab in [first, second] {
      expect answers_shown(tab) == ["Yes", "No", "No", "No"] and not has_notice(tab)
      expect tab.texts(css(".to-secure")) == ["1 to secure"]
      tab.reload()
    }
  }
}

// A milepost's spellings are all one place, so that no answer lapses.
const choices: List<(Text, List<Text>)> = [
  ("water", ["Yes", "No", "Not sure"]),
  ("cutting under", ["Yes", "No", "Not sure"]),
  ("To milepost", ["2.43", "2.430", "2,43"]),
]

data Given { tab: Int, about: Text, value: Text, is_saved: Bool }

fn give(tab: BrowserTab, about: Str, value: Str) {
  if about == "To milepost" { return tab.type(about, value) }
  answer(tab, about, if value == "Not sure" { "unsure" } else { value.lower_ascii() })
}

fn shown_for(tab: BrowserTab, about: Str) -> Text {
  if about == "To milepost" { return tab.value(about) }
  tab.texts(css(".question[aria-label*='{about}'] label:has(:checked)")).join("")
}

test "whichever tab saves when, each shows the last value given that it can know of" {
  set_time_limit(5m)
  var dice = random.new(each(1, 2, 3))
  tabs = [open_tab("/"), open_tab("/"), open_tab("/")]
  keep_ditch(tabs[0])
  for tab in tabs[1..] { open_job(tab, 1) }
  var history = choices.map(((about, _)) => Given {
    tab: 0,
    about,
    value: shown_for(tabs[0], about),
    is_saved: true,
  })

  for _ in 0..40 {
    wait(10ms)
    (active, has_room) = (dice.below(tabs.size), dice.below(2) == 0)
    tabs[active].set_storage_full(not has_room)
    if has_notice(tabs[active]) and dice.below(2) == 0 {
      tabs[active].click("Try again")
    } else {
      (about, values) = choices[dice.below(choices.size)]
      value = values[dice.below(values.size)]
      give(tabs[active], about, value)
      history.push(Given { tab: active, about, value, is_saved: false })
    }

    // Once a tab shows no notice, all the others have to know what it was given.
    expect not (has_room and has_notice(tabs[active]))
    if not has_notice(tabs[active]) {
      for edit given in history {
        if given.tab == active { given.is_saved = true }
      }
    }

    for at, tab in tabs {
      known = history.filter(given => given.is_saved or given.tab == at)
      for (about, _) in choices {
        expect shown_for(tab, about) == known.last_where(given => given.about == about)?.value
      }
    }
  }
}

test "a Yes that's pressed again outlasts an older No, even if the clock was set back"
    with Clock = FakeClock() {
  (first, second) = (open_tab("/"), open_tab("/"))
  keep_tree(first)
  open_job(second, 1)
  first.set_storage_full(true)
  answer(first, "wires", "no")
  Clock.jump_after(0s, -1h)
  wait(1s)
  second.set_storage_full(false)
  answer(second, "wires", "yes")
  first.set_storage_full(false)
  first.click("Try again")
  for tab in [first, second] { expect driving.is_told_to_call_911(tab) }
}

test "a job that was saved before changes had an order still opens, and can be changed" {
  tab = open_tab("/")
  keep_ditch(tab)
  earlier = stored_job(tab, 1).replace(`,"turns":[]`, "")
  expect not earlier.contains("turns")
  other_tab.saves(tab, 1, earlier)
  expect answers_shown(tab) == ["No", "No", "No", "No"]
  answer(tab, "water", "yes")
  tab.reload()
  expect in_hand(tab) == "Job 1" and answers_shown(tab) == ["Yes", "No", "No", "No"]
}

test "an older mark that's waiting gives way to a later one" {
  (first, second) = (open_tab("/"), open_tab("/"))
  keep_tree(first)
  mark_told(first, [:electric])
  answer(first, "wires", "no")
  open_job(second, 1)
  first.set_storage_full(true)
  mark_told(first, [:electric])
  first.click("Mark secured")
  second.set_storage_full(false)
  answer(second, "wires", "unsure")
  answer(second, "still fall", "yes")
  mark_told(second, [:electric])
  second.click("Mark secured")
  first.set_storage_full(false)
  first.click("Try again")
  for tab in [first, second] {
    expect driving.marks_shown(tab) == ["Electric: {told}", "Town"]
    expect driving.listed_as(tab) == ("Someone to tell", "Town")
  }
}

test "one Try again saves the waiting changes to every job" {
  tab = open_tab("/")
  driving.keep_waiting_ditch(tab)
  keep_tree(tab)
  tab.set_storage_full(true)
  tab.click("Mark secured")
  open_job(tab, 1)
  answer(tab, "water", "yes")
  expect tab.texts(css(".unsaved p"))[0]
    .starts_with("Your changes to Job 1 and Job 2 couldn't be saved")
  tab.set_storage_full(false)
  tab.click("Try again")
  tab.reload()
  show_jobs(tab)
  expect tab.texts(css(".to_secure .title")) == ["Job 1: Washed-out ditch"]
  expect tab.texts(css(".to_tell .title")) == ["Job 2: Fallen tree"]
  expect tab.texts(css(".to_tell .badge")) == ["Wires", "Secured"]
}

const tree_ground = `{"along":{"from":15840,"to":15866},"across":{"from":18,"to":26}}`

// This is written out as browsers hold it. A mark counts only for the very words of its message, so
// it also catches a rewording that would unsettle everyone's kept jobs.
const secured_and_told_tree = [
  `{"number":1,"form":{"work":"tree","road":"mill_creek","from":"3","to":"3.005","side":"right",`,
  `"first_offset":"18","second_offset":"26","date":"2027-03-01","replies":[`,
  `{"question":{"hazard":"wires"},"answer":"unsure","road":"mill_creek","work":"tree","area":`,
  tree_ground,
  `}]},"secured":{"day":"2027-03-01","road":"mill_creek","area":`,
  tree_ground,
  `,"hazards":["wires"]},"told":[["electric",[{"day":"2027-03-01","words":"`,
  `Danger to traffic isn't ruled out yet, so the site must be secured first.\n\n`,
  `Pine Fork line desk: on Mar 1, 2027, a county crew found a fallen tree on Mill Creek Road at `,
  `MP 3.000–3.005, 18–26 ft south of center.\n\nWires aren't ruled out. Please come and check, `,
  `and call 555-0100 with what you find.\n\nOur job number is 1.",`,
  `"road":"mill_creek","along":{"from":15840,"to":15866},"is_stand_down":false}]],`,
  `["town",[{"day":"2027-03-01","words":"`,
  `Danger to traffic isn't ruled out yet, so the site must be secured first.\n\n`,
  `Keep away from the tree until it's known to be clear of wires.\n\n`,
  `Alder public works: on Mar 1, 2027, a county crew found a fallen tree on Mill Creek Road at `,
  `MP 3.000–3.005.\n\nBy the county's records, this is your job:\n• MP 3.000–3.005, 18–26 ft `,
  `south of center (26 × 8 ft). Inside the right-of-way (RW-103, 1988 annexation).\n\n`,
  `Please tell us at 555-0100 when your crew can get to it.\n\nOur job number is 1.",`,
  `"road":"mill_creek","along":{"from":15840,"to":15866},"is_stand_down":false}]]],`,
  `"is_closed":false,"turns":[["secured",{"round":1}],`,
  `[{"answer":{"hazard":"wires"}},{"round":4,"waiting_since":"2027-03-01T09:00:00.000252Z"}]]}`,
].join("")

test "a job that's already in a browser opens with its marks counting, and is saved in that layout" {
  tab = open_tab("/")
  other_tab.saves(tab, 1, secured_and_told_tree)
  open_job(tab, 1)
  expect driving.marks_shown(tab) == ["Electric: {told}", "Town: {told}"]
  expect driving.listed_as(tab) == ("Waiting", "Nobody")
  tab.click("Close Job 1")
  expect stored_job(tab, 1) != secured_and_told_tree
  tab.click("Reopen Job 1")
  expect stored_job(tab, 1) == secured_and_told_tree
}
