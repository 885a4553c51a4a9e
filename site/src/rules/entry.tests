import ./fixtures { area, date, filled }

const today = date("2027-01-08")

fn area_of(entry: Entry) -> Area? {
  :ready(damage) = entry.read(today) else return none
  damage.area
}

fn field_at_fault(entry: Entry) -> Field? {
  :unfinished(problem) = entry.read(today) else return none
  problem.field
}

test "each side reads its distances in its own way" {
  expect area_of(filled) == area(5280, 7920, 16, 24)
  expect area_of(Entry { ..filled, side: :left }) == area(5280, 7920, -24, -16)
  expect area_of(Entry { ..filled, side: :both }) == area(5280, 7920, -16, 24)
}

test "ends may be given backward" {
  backward = Entry { ..filled, from: "1.5", to: "1", first_offset: "24", second_offset: "16" }
  expect area_of(backward) == area(5280, 7920, 16, 24)
}

test "a single spot is one square foot, even at the very end of the records" {
  expect area_of(Entry { ..filled, to: "", second_offset: " " }) == area(5280, 5281, 16, 17)
  corner = Entry { ..filled, from: "3.6", to: "3.6", first_offset: "100", second_offset: "" }
  expect area_of(corner) == area(19_007, 19_008, 99, 100)
}

test "mileposts are read as people write them" {
  expect area_of(Entry { ..filled, from: " .5", to: "1," }) == area(2640, 5280, 16, 24)
}

test "a mistake is traced to its field" {
  for text in ["", ".", "x", "-0.1", "3.601", "1.2345", "1.2.", "99999999999999999999"] {
    expect field_at_fault(Entry { ..filled, from: text }) == Field.from
  }

  for text in ["-1", "101", "4.5"] {
    expect field_at_fault(Entry { ..filled, second_offset: text }) == Field.second_offset
  }

  no_width = Entry { ..filled, side: :both, first_offset: "0", second_offset: "0" }
  expect field_at_fault(no_width) == Field.second_offset
  expect field_at_fault(Entry { ..filled, date: none }) == Field.date
  expect field_at_fault(Entry { ..filled, date: date("2027-01-09") }) == Field.date
}

type Thousandths = Int where 1 <= it <= 1800
type Across = Int where -100 <= it <= 99

test "an area reads back from its fields" (
  start: Thousandths,
  length: Thousandths,
  one: Across,
  other: Across,
) {
  from = mileposts.to_feet(Milepost.units(start))
  to = mileposts.to_feet(Milepost.units(start + length))
  drawn = area(from, to, min(one, other), max(one, other) + 1)
  expect area_of(filled.placed_at(drawn)) == drawn
}

test "sliding keeps a spot a spot, and leaves mileposts that can't be read alone" {
  spot = Entry { ..filled, to: "" }
  expect area_of(spot.slid_to(2.0)) == area(10_560, 10_561, 16, 24)
  expect area_of(spot.slid_to(9.0)) == area(19_007, 19_008, 16, 24)
  mistaken = Entry { ..filled, to: "x" }
  expect mistaken.slid_to(2.0) == mistaken
}
