import test_tabs { BrowserTab, css, open_tab }
import ../driving { in_hand, keep_ditch, keep_tree, place, responsible }

with test_tabs

fn named(tab: BrowserTab) -> List<Text> { tab.texts(css(".same-ground p")) }

test "a job of any kind that shares a foot is named, and neither answer changes" {
  tab = open_tab("/")
  keep_tree(tab)
  expect named(tab) == []
  tree = driving.stored_job(tab, 1)
  tab.click("New job")
  tab.click("Blocked pipe")
  place(tab, "3.004", "3.01")
  tab.type("Feet from center", "20")
  tab.type("Out to (feet)", "22")
  expect named(tab) == ["Job 1, fallen tree: Secure the site first"]
  expect responsible(tab) == ["Town of Alder"]
  expect driving.safety_headline(tab) == "secure the site until you've checked it"

  tab.type("From milepost", "3.005")
  expect named(tab) == []
  tab.type("From milepost", "3.004")
  tab.click("north side")
  expect named(tab) == []
  tab.click("south side")
  tab.type("Date found", "")
  tab.click("Open Job 1")
  expect in_hand(tab) == "Job 1" and driving.stored_job(tab, 1) == tree
}

test "a closed job isn't named, nor one at the same mileposts of another road" {
  tab = open_tab("/")
  keep_ditch(tab)
  driving.mark_told(tab, [:county, :town, :engineer])
  keep_ditch(tab)
  expect named(tab) == ["Job 1, washed-out ditch: No danger to traffic reported"]
  tab.type("To milepost", "2.4")
  tab.type("Road", "Quarry Road")
  expect responsible(tab) != [] and named(tab) == []
  tab.type("Road", "Mill Creek Road")
  tab.click("Open Job 1")
  tab.click("Close Job 1")
  tab.click("Open Job 2")
  expect in_hand(tab) == "Job 2" and named(tab) == []
}
