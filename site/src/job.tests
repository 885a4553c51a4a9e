import test_tabs { BrowserTab, css, open_tab, wait }
import ./driving

with test_tabs

// Every control that replaces several fields at once.
type Shortcut = new_job | example | record | slider | map

// Each turn puts the damage somewhere else.
fn use(tab: BrowserTab, shortcut: Shortcut, turn: Int) {
  match shortcut {
    :new_job => tab.click("New job")
    :example => tab.click(Example.all[turn].title)
    :record => {
      record = book.all[turn]
      tab.click("Record book")
      tab.click("Try {record.id}, {record.title}")
    }
    :slider => for step in 0..3 { tab.type("Slide along the road", "{turn * 100 + step}") }
    :map => {
      tab.point_at(css(".map"), 100.0, 100.0)
      tab.pointer_down()
      tab.point_at(css(".map"), 200.0, F64(turn) * 20.0)
      tab.pointer_up()
    }
  }
}

fn saved_job(tab: BrowserTab) -> Text { tab.stored(:session, "job") else panic("nothing is saved") }

test "one Undo brings back the whole job, whatever replaced it" {
  set_time_limit(120s)
  tab = open_tab("/")
  driving.answer(tab, "water", "yes")
  own = saved_job(tab)
  for shortcut in Shortcut.all {
    use(tab, shortcut, 1)
    expect saved_job(tab) != own
    tab.click("Undo")
    expect saved_job(tab) == own
  }
}

test "Undo never reaches back past a change that was left to stand" {
  set_time_limit(120s)
  tab = open_tab("/")
  for shortcut in [Shortcut.example, Shortcut.record, Shortcut.slider, Shortcut.map] {
    use(tab, shortcut, 1)
    tab.hover(css("h1"))  // A toast stays for as long as the pointer rests on it.
    wait(11s)
    expect not tab.is_visible("Undo")
    kept = saved_job(tab)
    use(tab, shortcut, 2)
    tab.click("Undo")
    expect saved_job(tab) == kept

    use(tab, shortcut, 3)
    driving.answer(tab, "other way", "no")
    answered = saved_job(tab)
    use(tab, shortcut, 4)
    tab.click("Undo")
    expect saved_job(tab) == answered
  }
}
