import test_tabs { BrowserTab, css, open_tab }
import ../rules/fixtures { area }

with test_tabs

// The first map shows 633 feet from foot 12,276 of the road, and 60 on each side of the centerline.
fn ground_under(tab: BrowserTab, selector: Str) -> List<Area> {
  map = tab.bounding_box(css(".map"))
  tab.bounding_boxes(css(selector)).map(box => {
    along = [box.x, box.x + box.width].map(x => 12_276 + nearest((x - map.x) / map.width * 633.0))
    across = [box.y, box.y + box.height].map(y => nearest((y - map.y) / map.height * 120.0) - 60)
    area(along[0], along[1], across[0], across[1])
  })
}

fn nearest(feet: F64) -> Int { feet.round().to_int() else panic("the map has no size") }

test "boundaries and driveways are drawn where this road's records put them" {
  tab = open_tab("/")
  expect ground_under(tab, ".scenery .right_of_way.left")
    == [area(12_276, 12_725, -33, 0), area(12_672, 12_909, -30, 0)]
  expect ground_under(tab, ".driveway")
    == [area(12_451, 12_469, 15, 60), area(12_821, 12_839, -60, -15)]
  expect ground_under(tab, ".deed.tint-okafor") == [area(12_276, 12_725, 33, 60)]
  expect tab.count(css(".deed")) == 4
}
