import test_tabs { BrowserTab, css, open_tab }
import ../driving { responsible }
import ../rules/damage { Work }

with test_tabs

// Returns each box's left, top, width and height, in whole percent of the map.
fn drawn(tab: BrowserTab, selector: Str) -> List<List<Int>> {
  map = tab.bounding_box(css(".map"))
  tab.bounding_boxes(css(selector)).map(box => {
    parts = [
      (box.x - map.x) / map.width,
      (box.y - map.y) / map.height,
      box.width / map.width,
      box.height / map.height,
    ]
    parts.map(part => (part * 100.0).round().to_int_clamped(-100, 200))
  })
}

// The damage is 475 feet long, so the map shows 633 feet, and 60 on each side of the centerline.
test "portions are drawn to scale, on their own side, under the right mileposts" {
  tab = open_tab("/")
  expect drawn(tab, ".portion.tint-county") == [[12, 64, 12, 8], [33, 64, 12, 8]]
  expect drawn(tab, ".portion.tint-disputed") == [[25, 64, 8, 8], [63, 64, 8, 8]]
  expect drawn(tab, ".portion.tint-town") == [[46, 64, 17, 8], [71, 64, 17, 8]]
  expect tab.texts(css(".map .pin.tint-disputed")) == ["2", "5"]
  expect tab.texts(css(".ruler span")) == ["2.340", "2.360", "2.380", "2.400", "2.420"]

  (tick, line) =
    (tab.bounding_box(css(".ruler span", text: "2.400")), tab.bounding_boxes(css(".portion"))[4])
  expect (tick.x + tick.width / 2.0 - line.x).abs() < 1.0
}

test "without a place, the map shows the whole road and no damage" {
  tab = open_tab("/")
  tab.type("From milepost", "")
  expect tab.count(css(".portion")) == 0
  expect tab.texts(css(".ruler span")) == ["1.000", "2.000", "3.000"]
}

// The map's corner is at foot 12,276 of the road, 60 feet north of the centerline.
fn point_at_foot(tab: BrowserTab, along: Int, across: Int) {
  map = tab.bounding_box(css(".map"))
  x = (F64(along - 12_276) + 0.5) / 633.0 * map.width
  tab.point_at(css(".map"), x, (F64(across + 60) + 0.5) / 120.0 * map.height)
}

fn start_dragging(tab: BrowserTab) {
  point_at_foot(tab, 12_513, -21)
  tab.pointer_down()
  point_at_foot(tab, 12_408, -40)
}

fn fields(tab: BrowserTab) -> List<Text> {
  ["From milepost", "To milepost", "Feet from center", "Out to (feet)"].map(
    label => tab.value(label)
  )
}

const untouched: List<Text> = ["2.34", "2.43", "17", "27"]

test "a drag fills in the form, and can be undone" {
  tab = open_tab("/")
  start_dragging(tab)
  expect tab.texts(css(".readout")) == ["MP 2.350–2.370, 20–40 ft north of center (106 × 20 ft)"]
  tab.pointer_up()
  expect fields(tab) == ["2.350", "2.370", "20", "40"]
  expect responsible(tab) == ["Baptiste Orchard", "Harlow County Highways"]
  tab.click("Undo")
  expect fields(tab) == untouched
}

test "a click marks nothing, and nor does a drag that's ended by Escape" {
  tab = open_tab("/")
  tab.click(css(".map"))
  start_dragging(tab)
  tab.press("escape")
  expect tab.count(css(".readout")) == 0
  tab.pointer_up()
  expect fields(tab) == untouched
}

test "a touch that's interrupted marks nothing" {
  tab = open_tab("/")
  tab.finger_down(css(".map"), 100.0, 100.0)
  tab.finger_move(css(".map"), 200.0, 110.0)
  expect tab.count(css(".readout")) == 1
  tab.cancel_touch()
  expect tab.count(css(".readout")) == 0
  expect fields(tab) == untouched
}

test "with a whole road damaged, no pin covers another at 1280 wide" {
  set_time_limit(120s)
  tab = open_tab("/")
  tab.resize(1280, 900)
  tab.click("both sides")
  tab.type("Feet north of center", "100")
  tab.type("Feet south of center", "100")
  for road in Road.all {
    tab.type("Road", road.title)
    driving.place(tab, "0", "{road.end}")
    for work in Work.all {
      tab.click(work.title)
      pins = tab.bounding_boxes(css(".map .pin"))
      expect pins.size == responsible(tab).size
      for at, pin in pins { expect not pins[..at].any(other => other.overlaps(pin)) }
    }
  }
}
