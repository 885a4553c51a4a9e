import test_tabs { BoundingBox, BrowserTab, css, open_tab }
import ../driving { answer, place, responsible, rule_out_hazards, safety_headline }

with test_tabs

fn advice_shown(tab: BrowserTab) -> List<Text> {
  tab.texts(css(".safety h2, .safety p, .safety li"))
}

test "a site is called safe only once each hazard is ruled out, and only that site" {
  tab = open_tab("/")
  answer(tab, "water", "no")
  expect tab.texts(css(".safety p"))
    == ["Not yet ruled out: an undercut shoulder; some other danger to traffic."]
  rule_out_hazards(tab)
  expect safety_headline(tab) == "no danger to traffic reported"
  place(tab, "0.5", "0.6")
  expect safety_headline(tab) == "secure the site until you've checked it"
}

test "damage on the shoulder is secured first without anything being asked" {
  tab = open_tab("/")
  tab.type("Feet from center", "14")
  expect safety_headline(tab) == "secure the site first"
  rule_out_hazards(tab)
  expect safety_headline(tab) == "secure the site first"
}

test "a hazard on private land is still secured first" {
  tab = open_tab("/")
  place(tab, "2", "2.01")
  tab.type("Feet from center", "40")
  tab.type("Out to (feet)", "50")
  answer(tab, "water", "yes")
  expect responsible(tab) == ["Okafor Farm"]
  expect safety_headline(tab) == "secure the site first"
  expect tab.texts(css(".safety li"))[0].starts_with("Sign the wet stretch")
}

test "a half-filled form still gets a warning" {
  tab = open_tab("/")
  rule_out_hazards(tab)
  tab.type("From milepost", "")
  expect safety_headline(tab) == "secure the site until you've checked it"
}

test "the warning about live wires outlasts a mistake in any field, and a reload" {
  set_time_limit(120s)
  tab = open_tab("/")
  tab.click("Oak across the road")
  answer(tab, "wires", "yes")
  warning = advice_shown(tab)
  expect warning[1] == "There is damage in a lane or on the shoulder and a tree in the wires."
  expect warning[2].starts_with("Treat every wire as live.")

  mistakes = [
    ("Feet north of center", "110"),
    ("Feet south of center", ""),
    ("From milepost", ""),
    ("To milepost", "18.76"),
    ("Date found", ""),
  ]
  for (field, mistake) in mistakes {
    good = tab.value(field)
    tab.type(field, mistake)
    tab.press("enter")
    expect responsible(tab) == []
    expect advice_shown(tab) == warning
    tab.reload()
    expect advice_shown(tab) == warning
    tab.type(field, good)
    tab.press("enter")
    expect responsible(tab).has("Pine Fork Electric Co-op")
  }
}

test "a reported danger outlasts a change to the kind of damage, until it's taken back" {
  tab = open_tab("/")
  answer(tab, "cutting under", "yes")
  tab.click("Pothole")
  answer(tab, "other way", "no")
  expect safety_headline(tab) == "secure the site first"
  expect tab.texts(css(".safety p")) == ["There is an undercut shoulder."]
  answer(tab, "cutting under", "unsure")
  expect tab.texts(css(".safety p")) == ["Not yet ruled out: an undercut shoulder."]
  answer(tab, "cutting under", "no")
  expect safety_headline(tab) == "no danger to traffic reported"
}

test "a danger reported at one spot stays when the damage is stretched back from there" {
  tab = open_tab("/")
  tab.click("Fallen tree")
  place(tab, "1.87", "")
  answer(tab, "wires", "yes")
  tab.type("To milepost", "1.86")
  expect tab.texts(css(".safety p")) == ["There is a tree in the wires."]
}

test "every step is shown, with the wires first, in whatever order the answers came" {
  tab = open_tab("/")
  tab.click("Oak across the road")
  for about in ["other way", "still fall", "wires"] { answer(tab, about, "yes") }
  expect tab.texts(css(".safety li")) == [
    "Treat every wire as live. Keep everyone 35 ft back, and call 911 and the co-op at 555-0133.",
    "Close whatever it could fall on, and let nobody stand beneath it.",
    "Keep traffic away from the danger until it's been dealt with.",
    "Look for wires, then warn traffic both ways with signs and cones. Flag any blocked lane.",
    "Do this now, whoever owns it. The bill can be settled later.",
  ]
}

fn urgent_and_calm(tab: BrowserTab) -> (Bool, Bool) {
  (tab.is_visible(css(".safety.urgent")), tab.is_visible(css(".safety.calm")))
}

test "only a danger looks urgent, and only a cleared site looks calm" {
  tab = open_tab("/")
  expect urgent_and_calm(tab) == (false, false)
  rule_out_hazards(tab)
  expect urgent_and_calm(tab) == (false, true)
  answer(tab, "water", "yes")
  expect urgent_and_calm(tab) == (true, false)
}

test "on a phone, the advice shows under the answer that calls for it, and above whose job it is" {
  tab = open_tab("/")
  tab.resize(390, 800)
  answer(tab, "cutting under", "yes")
  expect tab.texts(css(".precaution"))
    == ["Secure the site first. Barricade the edge, and keep trucks off it, your own included."]
  top_of = [".questions", ".safety", ".map"].map(part => tab.bounding_box(css(part)).y)
  expect top_of[0] < top_of[1] < top_of[2]
}

fn orders(tab: BrowserTab) -> List<BoundingBox> {
  tab.bounding_boxes(css("h2, p", text: "Secure the site first"))
}

fn is_order_in_sight(tab: BrowserTab, window_height: Int = 800) -> Bool {
  orders(tab).any(box => box.y >= 0.0 and box.y + box.height <= F64(window_height))
}

fn scroll_down(tab: BrowserTab, pixels: F64) { tab.scroll_by(css("html"), 0.0, pixels) }

test "on a phone, the order to secure the oak is in sight at the top, and at the first question" {
  tab = open_tab("/")
  tab.resize(390, 800)
  tab.click("Oak across the road")
  expect tab.bounding_box(css(".masthead")).y == 0.0 and is_order_in_sight(tab)
  question = css(".question[aria-label*='wires']")
  for top in [700.0, 0.0] {
    scroll_down(tab, tab.bounding_box(question).y - top)
    expect (tab.bounding_box(question).y - top).abs() < 1.0 and is_order_in_sight(tab)
  }
}

test "the order to secure the site stays in sight all the way down to the full advice, on any phone" {
  set_time_limit(120s)
  (width, height) = each((390, 800), (320, 568), (844, 390))
  tab = open_tab("/")
  tab.resize(width, height)
  driving.enter_tree_in_wires(tab)
  for milepost in ["3", ""] {
    tab.type("From milepost", milepost)
    scroll_down(tab, -5000.0)
    while tab.bounding_box(css(".safety")).y > F64(height) / 2.0 {
      expect is_order_in_sight(tab, window_height: height)
      scroll_down(tab, 150.0)
    }
  }
}

test "the order to secure the site neither moves nor hides the control that's in use" {
  set_time_limit(120s)
  (control, key) = each(
    (css("#field-first_offset"), "backspace"),
    (css(".sides label:nth-child(2) input"), "space"),
    (css(".question[aria-label*='water'] .yes input"), "space"),
  )
  for top in [50.0, 350.0, 750.0] {
    tab = open_tab("/")
    tab.resize(390, 800)
    tab.type("Feet from center", "17")
    tab.focus(control)
    scroll_down(tab, tab.bounding_box(control).y - top)
    before = tab.bounding_box(control)
    expect not tab.has_text(css("main"), "Secure the site first")
    tab.press(key)
    expect is_order_in_sight(tab) and tab.bounding_box(control) == before
    expect not orders(tab).any(order => order.overlaps(before))
  }
}

test "the order to secure the site doesn't hide a control that the keyboard goes back to" {
  tab = open_tab("/")
  tab.resize(390, 800)
  tab.click("Oak across the road")
  tab.focus("To milepost")
  scroll_down(tab, tab.bounding_box("To milepost").y)
  tab.press("shift+tab")
  field = tab.bounding_box("From milepost")
  expect tab.is_focused("From milepost") and field.y >= 0.0
  expect is_order_in_sight(tab) and not orders(tab).any(order => order.overlaps(field))
}
