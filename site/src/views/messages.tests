import test_tabs { BrowserTab, css, open_tab }
import ../driving { answer, enter_tree_in_wires, place, responsible, rule_out_hazards }

with test_tabs

fn copied_for(tab: BrowserTab, party: Str) -> Text {
  tab.click("Copy the message to {party}")
  tab.copied() else panic("nothing was copied")
}

test "each party gets one message, about its own portions" {
  tab = open_tab("/")
  answer(tab, "driveway", "yes")
  expect tab.texts(css(".message h3"))
    == ["Harlow County Highways", "Town of Alder", "Okafor Farm", "County Engineer"]
  expect tab.texts(css(".message.tint-county .pin")) == ["1", "3", "5"]
  expect tab.texts(css(".message.tint-town .pin")) == ["4", "5", "6"]
  expect tab.texts(css(".message.tint-okafor .pin")) == ["2"]
  expect tab.texts(css(".message.tint-engineer .pin")) == ["5"]

  place(tab, "2.3", "2.32")
  expect tab.texts(css(".message h3")) == ["Harlow County Highways"]
}

test "the town's message keeps its job apart from the dispute" {
  tab = open_tab("/")
  rule_out_hazards(tab)
  expect copied_for(tab, "Town of Alder") == """
    Alder public works: on Mar 1, 2027, a county crew found a washed-out ditch on Mill Creek Road at MP 2.340–2.430.

    By the county's records, this is your job:
    • MP 2.380–2.400, 17–27 ft south of center (106 × 10 ft). An agreement covers ditches and pipes here (AG-11, Winter plow turnaround).
    • MP 2.410–2.430, 17–27 ft south of center (105 × 10 ft). Inside the right-of-way (RW-103, 1988 annexation).

    This is in dispute, and isn't assigned to anyone yet:
    • MP 2.400–2.410, 17–27 ft south of center (53 × 10 ft). RW-102 (County) and RW-103 (Town) both cover this ground.

    Please tell us at 555-0100 when your crew can get to it. Take anything that would settle the dispute to the County Engineer, 555-0101.
    """
  expect tab.is_visible("Message copied.")
}

test "a neighbor isn't told that it's her job on a guess" {
  tab = open_tab("/")
  expect not copied_for(tab, "Okafor Farm").contains("your job")
  answer(tab, "driveway", "yes")
  expect copied_for(tab, "Okafor Farm").contains("your job")
}

test "a neighbor isn't told that it's her job once the damage is cut short of her driveway" {
  tab = open_tab("/")
  answer(tab, "driveway", "yes")
  tab.type("To milepost", "2.356")
  expect not copied_for(tab, "Okafor Farm").contains("your job")
  tab.type("To milepost", "2.5")
  expect copied_for(tab, "Okafor Farm").contains("your job")
}

test "a danger is the first thing in every message" {
  tab = open_tab("/")
  expect tab.texts(css(".letter"))
      .count(letter => letter.starts_with("Danger to traffic isn't ruled out"))
    == 4
  answer(tab, "cutting under", "yes")
  opening = "DANGER TO TRAFFIC. There is an undercut shoulder."
  expect tab.texts(css(".letter")).count(letter => letter.starts_with(opening)) == 4
}

test "ground with no owner goes to the engineer alone" {
  tab = open_tab("/")
  tab.type("Road", "Heron Lake Road")
  place(tab, "1.305", "1.31")
  tab.type("Out to (feet)", "20")
  expect tab.texts(css(".message h3")) == ["County Engineer"]
}

test "a landowner is never sent to a tree in the wires without a warning" {
  tab = open_tab("/")
  tab.click("Oak across the road")
  letter = css(".tint-baptiste .letter")
  expect tab.has_text(letter, "Keep away from the tree until")
  answer(tab, "wires", "yes")
  expect tab.has_text(letter, "KEEP AWAY from every part of the tree")
  answer(tab, "wires", "no")
  expect tab.has_text(letter, "your job") and not tab.has_text(letter, "wires")
}

test "a landowner is warned of the wires even when the tree is reported as a blocked pipe" {
  tab = open_tab("/")
  tab.click("Fallen tree")
  answer(tab, "wires", "yes")
  tab.click("Blocked pipe")
  answer(tab, "driveway", "yes")
  letter = css(".tint-okafor .letter")
  expect tab.has_text(letter, "your job")
  expect tab.has_text(letter, "KEEP AWAY from every part of the tree")
  answer(tab, "wires", "unsure")
  expect tab.has_text(letter, "Keep away from the tree until")
}

test "the co-op is called to wires that are on someone else's ground" {
  tab = open_tab("/")
  enter_tree_in_wires(tab)
  expect responsible(tab) == ["Town of Alder"]
  expect tab.texts(css(".verdicts b")) == ["MP 3.000–3.005 · 26 × 8 ft"]
  expect tab.texts(css(".message h3")) == ["Pine Fork Electric Co-op", "Town of Alder"]
  expect copied_for(tab, "Pine Fork Electric Co-op") == """
    DANGER TO TRAFFIC. There is a tree in the wires. The site must be secured first, whoever owns it.

    Pine Fork line desk: on Mar 1, 2027, a county crew found a fallen tree on Mill Creek Road at MP 3.000–3.005, 18–26 ft south of center.

    Please come now and make the wires safe, and call 555-0100 once they're dead.
    """
  expect copied_for(tab, "Town of Alder") == """
    DANGER TO TRAFFIC. There is a tree in the wires. The site must be secured first, whoever owns it.

    KEEP AWAY from every part of the tree until the electric co-op says the wires are dead.

    Alder public works: on Mar 1, 2027, a county crew found a fallen tree on Mill Creek Road at MP 3.000–3.005.

    By the county's records, this is your job:
    • MP 3.000–3.005, 18–26 ft south of center (26 × 8 ft). Inside the right-of-way (RW-103, 1988 annexation).

    Please tell us at 555-0100 when your crew can get to it.
    """
}

test "the co-op's own portion goes in its call-out, which doesn't tell it to wait for itself" {
  tab = open_tab("/")
  tab.click("Oak across the road")
  answer(tab, "wires", "yes")
  (coop, county) = ("Pine Fork Electric Co-op", "Harlow County Highways")
  expect responsible(tab) == ["Baptiste Orchard", coop, county]
  expect tab.texts(css(".message h3")) == [coop, county, "Baptiste Orchard"]
  expect copied_for(tab, coop) == """
    DANGER TO TRAFFIC. There is damage in a lane or on the shoulder and a tree in the wires. The site must be secured first, whoever owns it.

    Pine Fork line desk: on Mar 1, 2027, a county crew found a fallen tree on Mill Creek Road at MP 1.870–1.876, 52 ft north to 8 ft south of center.

    By the county's records, this is your job:
    • MP 1.870–1.876, 22–42 ft north of center (31 × 20 ft). It touches what the permit holder has to keep up (UP-41, Power line clearance).

    Please come now and make the wires safe, and call 555-0100 once they're dead.
    """
  for other in [county, "Baptiste Orchard"] { expect copied_for(tab, other).contains("KEEP AWAY") }
}
