import ./fixtures { area, area_of, date, filled }

const today = date("2027-01-08")

fn field_at_fault(entry: Entry) -> Field? {
  :unfinished(problem) = entry.read(today) else return none
  problem.field
}

test "each side reads its distances in its own way" {
  expect area_of(filled) == area(5280, 7920, 16, 24)
  expect area_of(Entry { ..filled, side: :left }) == area(5280, 7920, -24, -16)
  expect area_of(Entry { ..filled, side: :both }) == area(5280, 7920, -16, 24)
}

test "ends may be given backward" {
  backward = Entry { ..filled, from: "1.5", to: "1", first_offset: "24", second_offset: "16" }
  expect area_of(backward) == area(5280, 7920, 16, 24)
}

test "a single spot is one square foot, even at the very end of the records" {
  expect area_of(Entry { ..filled, to: "", second_offset: " " }) == area(5280, 5281, 16, 17)
  corner = Entry { ..filled, from: "3.6", to: "3.6", first_offset: "100", second_offset: "" }
  expect area_of(corner) == area(19_007, 19_008, 99, 100)
}

test "mileposts are read as people write them" {
  expect area_of(Entry { ..filled, from: " .5", to: "1," }) == area(2640, 5280, 16, 24)
}

test "a mistake is traced to its field" {
  for text in ["", ".", "x", "-0.1", "3.601", "1.2345", "1.2.", "99999999999999999999"] {
    expect field_at_fault(Entry { ..filled, from: text }) == Field.from
  }

  for text in ["-1", "101", "4.5"] {
    expect field_at_fault(Entry { ..filled, second_offset: text }) == Field.second_offset
  }

  no_width = Entry { ..filled, side: :both, first_offset: "0", second_offset: "0" }
  expect field_at_fault(no_width) == Field.second_offset
  expect field_at_fault(Entry { ..filled, date: none }) == Field.date
  expect field_at_fault(Entry { ..filled, date: date("2027-01-09") }) == Field.date
}
