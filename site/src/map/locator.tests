import test_tabs { css, open_tab }
import ../driving { answer, responsible }

test "the slider keeps the damage's length, and stops at the road's end" with test_tabs {
  tab = open_tab("/")
  expect tab.value("Slide along the road") == "2340"
  tab.type("Slide along the road", "1000")
  expect (tab.value("From milepost"), tab.value("To milepost")) == ("1.000", "1.090")
  expect responsible(tab) == ["Harlow County Highways"]
  tab.type("Slide along the road", "3600")
  expect (tab.value("From milepost"), tab.value("To milepost")) == ("3.510", "3.600")
  expect responsible(tab) == ["Town of Alder"]
}

test "a thumb that lands on the slider while scrolling can be undone" with test_tabs {
  tab = open_tab("/")
  tab.click("Oak across the road")
  answer(tab, "wires", "yes")
  tab.finger_down("Slide along the road", 20.0, 10.0)
  tab.finger_move("Slide along the road", 20.0, -60.0)
  tab.finger_up()
  expect tab.value("From milepost") != "1.87"
  tab.click("Undo")
  expect (tab.value("From milepost"), tab.value("To milepost")) == ("1.87", "1.876")
  expect tab.has_text(css(".safety"), "Treat every wire as live.")
}

test "the line shows who holds each length of the chosen road" with test_tabs {
  tab = open_tab("/")
  line = tab.bounding_box(css(".line"))
  starts = tab.bounding_boxes(css(".line .right_of_way")).map(bar => (bar.x - line.x) / line.width)
  expect starts.map(start => (start * 3.6).to_fixed(1)) == ["0.0", "1.2", "2.4"]
}
