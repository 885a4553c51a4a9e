// Steps that the page tests share. Their clock starts on March 1, 2027.
import json
import test_tabs { BrowserTab, css }
import ./rules/kept { Kept }
import ./rules/parties { Party }

pub fn place(tab: BrowserTab, from: Str, to: Str) {
  tab.type("From milepost", from)
  tab.type("To milepost", to)
}

pub fn date_it(tab: BrowserTab, day: Str) {
  tab.type("Date found", day)
  tab.press("enter")
}

pub fn responsible(tab: BrowserTab) -> List<Text> { tab.texts(css(".verdicts h3")) }

// `about` is any words from the question, and `given` is "yes", "no" or "unsure".
pub fn answer(tab: BrowserTab, about: Str, given: Str) {
  tab.click(css(".question[aria-label*='{about}'] .{given} input"))
}

pub fn rule_out_hazards(tab: BrowserTab) {
  for about in ["water", "cutting under", "other way"] { answer(tab, about, "no") }
}

pub fn safety_headline(tab: BrowserTab) -> Text {
  tab.texts(css(".safety h2")).join("").lower_ascii()
}

// This tree is in the wires, but off the road, on the town's ground and outside the co-op's permit.
pub fn enter_tree_in_wires(tab: BrowserTab) {
  tab.click("Fallen tree")
  place(tab, "3", "3.005")
  tab.type("Feet from center", "18")
  tab.type("Out to (feet)", "26")
  answer(tab, "wires", "yes")
}

pub fn answers_shown(tab: BrowserTab) -> List<Text> {
  tab.texts(css(".question label:has(:checked)"))
}

pub fn is_told_to_call_911(tab: BrowserTab) -> Bool {
  first_step = tab.texts(css(".safety li")).first() else return false
  safety_headline(tab) == "secure the site first" and first_step.contains("call 911")
}

// The ditch is this example, with all four questions answered No.
pub fn keep_ditch(tab: BrowserTab) {
  tab.click("Ditch at the town line")
  rule_out_hazards(tab)
  answer(tab, "driveway", "no")
  tab.click("Keep this job")
}

// With everyone told, the ditch is under "Waiting".
pub fn keep_waiting_ditch(tab: BrowserTab) {
  keep_ditch(tab)
  mark_told(tab, [:county, :town, :engineer])
}

// The tree is in the wires, with the other two questions answered No.
pub fn keep_tree(tab: BrowserTab) {
  tab.click("New job")
  tab.type("Road", "Mill Creek Road")
  enter_tree_in_wires(tab)
  for about in ["still fall", "other way"] { answer(tab, about, "no") }
  tab.click("Keep this job")
}

// Returns "Job 1", say, or "" if the job in hand isn't kept.
pub fn in_hand(tab: BrowserTab) -> Text { tab.texts(css(".job-bar h2")).join("") }

pub fn stored_job(tab: BrowserTab, number: Int) -> Text {
  tab.stored(:unsent, "kept/{number}") else panic("that job isn't stored")
}

// The stored job, but for the order of its changes, which even an Undo adds to.
pub fn stored_without_turns(tab: BrowserTab, number: Int) -> Text {
  json.encode(Kept { ..json.decode<Kept>(stored_job(tab, number)), turns: Map() })
}

// What a party's mark can say.
pub const told = "Told on Mar 1, 2027"
pub const changed = "Changed since told"
pub const to_stand_down = "Not yet stood down"

// Each party's name in the order of their messages, with its mark if it has one.
pub fn marks_shown(tab: BrowserTab) -> List<Text> {
  tab.texts(css(".message h3")).map(title => {
    party = Party.all.first_where(known => known.title == title) else panic("no such party")
    mark = tab.texts(css(".message.tint-{party.name} .mark")).first() else return "{party.short}"
    "{party.short}: {mark}"
  })
}

pub fn mark_told(tab: BrowserTab, parties: [Party]) {
  for party in parties { tab.click("Mark told: {party.title}") }
}

pub fn letter_to(tab: BrowserTab, party: Party) -> Text {
  tab.texts(css(".message.tint-{party.name} .letter")).join("")
}

pub fn count_shown(tab: BrowserTab) -> Text { tab.texts(css(".to-secure")).join("") }

pub fn show_jobs(tab: BrowserTab) { tab.click(css("[role=tab]", showing: "Jobs")) }

pub fn open_job(tab: BrowserTab, number: Int) {
  show_jobs(tab)
  tab.click("Open Job {number}")
}

// Looks at the list, and returns its only job's group and who's to be told of it.
pub fn listed_as(tab: BrowserTab) -> (Text, Text) {
  show_jobs(tab)
  group = tab.attribute(css(".job-list section:has(table)"), "aria-label") else panic("no group")
  untold = tab.texts(css(".untold")).join("")
  tab.click("Settle a job")
  expect tab.texts(css(".job-bar .group")) == [group]
  (group, untold)
}
