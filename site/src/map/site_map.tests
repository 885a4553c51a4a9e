import test_tabs { BrowserTab, css, open_tab }

with test_tabs

// Returns each box's left, top, width and height, in whole percent of the map.
fn drawn(tab: BrowserTab, selector: Str) -> List<List<Int>> {
  map = tab.bounding_box(css(".map"))
  tab.bounding_boxes(css(selector)).map(box => {
    parts = [
      (box.x - map.x) / map.width,
      (box.y - map.y) / map.height,
      box.width / map.width,
      box.height / map.height,
    ]
    parts.map(part => (part * 100.0).round().to_int_clamped(-100, 200))
  })
}

// The damage is 475 feet long, so the map shows 633 feet, and 60 on each side of the centerline.
test "portions are drawn to scale, on their own side, under the right mileposts" {
  tab = open_tab("/")
  expect drawn(tab, ".portion.tint-county") == [[12, 64, 12, 8], [33, 64, 12, 8]]
  expect drawn(tab, ".portion.tint-disputed") == [[25, 64, 8, 8], [63, 64, 8, 8]]
  expect drawn(tab, ".portion.tint-town") == [[46, 64, 17, 8], [71, 64, 17, 8]]
  expect tab.texts(css(".map .pin.tint-disputed")) == ["2", "5"]
  expect tab.texts(css(".ruler span")) == ["2.340", "2.360", "2.380", "2.400", "2.420"]

  (tick, line) =
    (tab.bounding_box(css(".ruler span", text: "2.400")), tab.bounding_boxes(css(".portion"))[4])
  expect (tick.x + tick.width / 2.0 - line.x).abs() < 1.0
}

test "without a place, the map shows the whole road and no damage" {
  tab = open_tab("/")
  tab.type("From milepost", "")
  expect tab.count(css(".portion")) == 0
  expect tab.texts(css(".ruler span")) == ["1.000", "2.000", "3.000"]
}
