import test_tabs { BrowserTab, css, open_tab, wait }
import ./county/book
import ./county/examples { Example }
import ./driving { in_hand, keep_ditch, keep_tree, mark_told, open_job, stored_job }
import ./other_tab

with test_tabs

// Every control that replaces several fields at once.
type Shortcut = new_job | example | record | slider | map

// Each `place` puts the damage somewhere else.
fn use(tab: BrowserTab, shortcut: Shortcut, place: Int) {
  match shortcut {
    :new_job => tab.click("New job")
    :example => tab.click(Example.all[place].title)
    :record => {
      record = book.all[place]
      tab.click("Record book")
      tab.click("Try {record.id}, {record.title}")
    }
    :slider => for step in 0..3 { tab.type("Slide along the road", "{place * 100 + step}") }
    :map => {
      tab.point_at(css(".map"), 100.0, 100.0)
      tab.pointer_down()
      tab.point_at(css(".map"), 200.0, F64(place) * 20.0)
      tab.pointer_up()
    }
  }
}

fn saved_job(tab: BrowserTab) -> Text { tab.stored(:session, "job") else panic("nothing is saved") }

test "one Undo brings back the whole job, whatever replaced it" {
  set_time_limit(120s)
  tab = open_tab("/")
  driving.answer(tab, "water", "yes")
  own = saved_job(tab)
  for shortcut in Shortcut.all {
    use(tab, shortcut, 1)
    expect saved_job(tab) != own
    tab.click("Undo")
    expect saved_job(tab) == own
  }
}

test "Undo never reaches back past a change that was left to stand" {
  set_time_limit(120s)
  tab = open_tab("/")
  for shortcut in [Shortcut.example, Shortcut.record, Shortcut.slider, Shortcut.map] {
    use(tab, shortcut, 1)
    tab.hover(css("h1"))  // A toast stays for as long as the pointer rests on it.
    wait(11s)
    expect not tab.is_visible("Undo")
    kept = saved_job(tab)
    use(tab, shortcut, 2)
    tab.click("Undo")
    expect saved_job(tab) == kept

    use(tab, shortcut, 3)
    driving.answer(tab, "other way", "no")
    answered = saved_job(tab)
    use(tab, shortcut, 4)
    tab.click("Undo")
    expect saved_job(tab) == answered
  }
}

test "a danger and a doubt outlast a slide or a drag, and stay behind when another job begins" {
  set_time_limit(120s)
  tab = open_tab("/")
  driving.enter_tree_in_wires(tab)
  driving.answer(tab, "still fall", "unsure")
  tab.click("Pothole")  // Neither question would be asked of a pothole.
  reported: List<Text> = ["Yes", "Not sure", "Not sure"]
  for shortcut in Shortcut.all {
    use(tab, shortcut, 1)
    is_same_job = shortcut is :slider | :map
    expect driving.is_told_to_call_911(tab) == is_same_job
    expect (driving.answers_shown(tab) == reported) == is_same_job
    tab.click("Undo")
    expect tab.value("From milepost") == "3"
    expect driving.is_told_to_call_911(tab) and driving.answers_shown(tab) == reported
  }
}

test "a slide or a drag changes a kept job, the other shortcuts leave it, and Undo returns to it" {
  set_time_limit(120s)
  tab = open_tab("/")
  keep_tree(tab)
  own = stored_job(tab, 1)
  for shortcut in Shortcut.all {
    use(tab, shortcut, 1)
    is_same_job = shortcut is :slider | :map
    expect in_hand(tab) == if is_same_job { "Job 1" } else { "" }
    expect (driving.stored_without_turns(tab, 1) != own) == is_same_job
    tab.click("Undo")
    expect in_hand(tab) == "Job 1" and driving.stored_without_turns(tab, 1) == own
  }
}

test "an example begins an unkept job, even if the kept one is just like it" {
  tab = open_tab("/")
  tab.click("Keep this job")
  own = stored_job(tab, 1)
  tab.click("Ditch at the town line")
  driving.answer(tab, "water", "yes")
  expect in_hand(tab) == "" and stored_job(tab, 1) == own
}

test "keeping a job withdraws the Undo of what came before" {
  tab = open_tab("/")
  tab.click("Camp gate pipe")
  expect tab.is_visible("Undo")
  tab.click("Keep this job")
  expect not tab.is_visible("Undo")
}

test "closing withdraws the Undo of a slide" {
  tab = open_tab("/")
  keep_ditch(tab)
  tab.type("Slide along the road", "100")
  tab.click("Mark secured")
  mark_told(tab, [:county])
  expect tab.is_visible("Undo")
  tab.click("Close Job 1")
  expect not tab.is_visible("Undo")
}

test "Undo is withdrawn once another tab has changed the job" {
  tab = open_tab("/")
  keep_ditch(tab)
  tab.type("Slide along the road", "100")
  expect tab.is_visible("Undo")
  other_tab.saves(tab, 1, other_tab.edited(stored_job(tab, 1), form => Entry {
    ..form,
    second_offset: "30",
  }))

  expect tab.value("Out to (feet)") == "30" and not tab.is_visible("Undo")
}

test "Undo brings back the unkept job that opening another replaced" {
  tab = open_tab("/")
  keep_tree(tab)
  own = stored_job(tab, 1)
  tab.click("Camp gate pipe")
  open_job(tab, 1)
  tab.click("Undo")
  expect in_hand(tab) == "" and tab.value("From milepost") == "0.596"
  expect stored_job(tab, 1) == own
}

test "Undo goes back one step, and is withdrawn once there's newer work" {
  tab = open_tab("/")
  tab.click("Camp gate pipe")
  tab.click("New job")
  tab.click("Undo")
  expect tab.value("From milepost") == "0.596"
  tab.click("New job")
  expect tab.is_visible("Undo")
  tab.type("From milepost", "1")
  expect not tab.is_visible("Undo")
}

test "pressing New job twice doesn't lose the way back" {
  tab = open_tab("/")
  tab.click("New job")
  tab.click("New job")
  tab.click("Undo")
  expect tab.value("From milepost") == "2.34"
}

test "a look at a second example doesn't lose the way back" {
  tab = open_tab("/")
  driving.place(tab, "3", "3.1")
  tab.click("Oak across the road")
  tab.click("Camp gate pipe")
  tab.click("Undo")
  expect tab.value("From milepost") == "3"
}
