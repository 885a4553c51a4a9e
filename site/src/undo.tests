import test_tabs { BrowserTab, css, open_tab, wait }
import ./county/book
import ./county/examples { Example }
import ./driving

with test_tabs

// Every control that replaces several fields at once.
type Shortcut = new_job | example | record | slider | map

// Each `place` puts the damage somewhere else.
fn use(tab: BrowserTab, shortcut: Shortcut, place: Int) {
  match shortcut {
    :new_job => tab.click("New job")
    :example => tab.click(Example.all[place].title)
    :record => {
      record = book.all[place]
      tab.click("Record book")
      tab.click("Try {record.id}, {record.title}")
    }
    :slider => for step in 0..3 { tab.type("Slide along the road", "{place * 100 + step}") }
    :map => {
      tab.point_at(css(".map"), 100.0, 100.0)
      tab.pointer_down()
      tab.point_at(css(".map"), 200.0, F64(place) * 20.0)
      tab.pointer_up()
    }
  }
}

fn saved_job(tab: BrowserTab) -> Text { tab.stored(:session, "job") else panic("nothing is saved") }

test "one Undo brings back the whole job, whatever replaced it" {
  set_time_limit(120s)
  tab = open_tab("/")
  driving.answer(tab, "water", "yes")
  own = saved_job(tab)
  for shortcut in Shortcut.all {
    use(tab, shortcut, 1)
    expect saved_job(tab) != own
    tab.click("Undo")
    expect saved_job(tab) == own
  }
}

test "Undo never reaches back past a change that was left to stand" {
  set_time_limit(120s)
  tab = open_tab("/")
  for shortcut in [Shortcut.example, Shortcut.record, Shortcut.slider, Shortcut.map] {
    use(tab, shortcut, 1)
    tab.hover(css("h1"))  // A toast stays for as long as the pointer rests on it.
    wait(11s)
    expect not tab.is_visible("Undo")
    kept = saved_job(tab)
    use(tab, shortcut, 2)
    tab.click("Undo")
    expect saved_job(tab) == kept

    use(tab, shortcut, 3)
    driving.answer(tab, "other way", "no")
    answered = saved_job(tab)
    use(tab, shortcut, 4)
    tab.click("Undo")
    expect saved_job(tab) == answered
  }
}

test "a danger and a doubt outlast a slide or a drag, and stay behind when another job begins" {
  set_time_limit(120s)
  tab = open_tab("/")
  driving.enter_tree_in_wires(tab)
  driving.answer(tab, "still fall", "unsure")
  tab.click("Pothole")  // Neither question would be asked of a pothole.
  reported: List<Text> = ["Yes", "Not sure", "Not sure"]
  for shortcut in Shortcut.all {
    use(tab, shortcut, 1)
    is_same_job = shortcut is :slider | :map
    expect driving.is_told_to_call_911(tab) == is_same_job
    expect (driving.answers_shown(tab) == reported) == is_same_job
    tab.click("Undo")
    expect tab.value("From milepost") == "3"
    expect driving.is_told_to_call_911(tab) and driving.answers_shown(tab) == reported
  }
}

test "a slide or a drag changes a kept job, the other shortcuts leave it, and Undo returns to it" {
  set_time_limit(120s)
  tab = open_tab("/")
  driving.keep_tree(tab)
  own = driving.stored_job(tab, 1)
  for shortcut in Shortcut.all {
    use(tab, shortcut, 1)
    is_same_job = shortcut is :slider | :map
    expect driving.in_hand(tab) == if is_same_job { "Job 1" } else { "" }
    expect (driving.stored_without_turns(tab, 1) != own) == is_same_job
    tab.click("Undo")
    expect driving.in_hand(tab) == "Job 1" and driving.stored_without_turns(tab, 1) == own
  }
}

test "an example begins an unkept job, even if the kept one is just like it" {
  tab = open_tab("/")
  tab.click("Keep this job")
  own = driving.stored_job(tab, 1)
  tab.click("Ditch at the town line")
  driving.answer(tab, "water", "yes")
  expect driving.in_hand(tab) == "" and driving.stored_job(tab, 1) == own
}

test "keeping a job withdraws the Undo of what came before" {
  tab = open_tab("/")
  tab.click("Camp gate pipe")
  expect tab.is_visible("Undo")
  tab.click("Keep this job")
  expect not tab.is_visible("Undo")
}
