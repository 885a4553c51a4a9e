import ./fixtures { area, area_of, filled }

type Thousandths = Int where 1 <= it <= 1800
type Across = Int where -100 <= it <= 99

test "an area reads back from its fields" (
  start: Thousandths,
  length: Thousandths,
  one: Across,
  other: Across,
) {
  from = mileposts.to_feet(Milepost.units(start))
  to = mileposts.to_feet(Milepost.units(start + length))
  drawn = area(from, to, min(one, other), max(one, other) + 1)
  expect area_of(placed_at(filled, drawn)) == drawn
}

test "sliding keeps a spot a spot, and leaves mileposts that can't be read alone" {
  spot = Entry { ..filled, to: "" }
  expect area_of(slid_to(spot, 2.0)) == area(10_560, 10_561, 16, 24)
  expect area_of(slid_to(spot, 9.0)) == area(19_007, 19_008, 16, 24)
  mistaken = Entry { ..filled, to: "x" }
  expect slid_to(mistaken, 2.0) == mistaken
}
