import ./fixtures { date }
import ./ground { Side }

const today = date("2027-03-01")

fn ditch(mileposts: (Str, Str), side: Side, offsets: (Str, Str)) -> Entry {
  Entry {
    from: mileposts.0,
    to: mileposts.1,
    side,
    first_offset: offsets.0,
    second_offset: offsets.1,
    date: today,
  }
}

fn joined(first: Entry, second: Entry) -> Entry? {
  added(Kept { number: 1, form: first }, second, today)?.form
}

// The model takes the outermost edges of the two calls.
fn expect_just_enough(first: Entry, second: Entry) {
  (some(one), some(other)) = (first.area(), second.area()) else panic("a call can't be read")
  edges = fixtures.area(
    min(one.along.from, other.along.from),
    max(one.along.to, other.along.to),
    min(one.across.from, other.across.from),
    max(one.across.to, other.across.to),
  )

  expect joined(first, second)?.area() == if one.overlaps(other) { some(edges) } else { none }
}

test "a job is stretched just enough along the road, with spots, swapped ends and the road's end" {
  mileposts: List<(Text, Text)> = [
    ("0", ""), ("0", "3.6"), ("2.34", "2.43"), ("2.45", "2.42"), ("2.43", ""), ("2.42", "2.420"),
    (" 2,429 ", "3.599"), ("3.6", ""), ("3.6", "3.599"),
  ]
  (one, other) = (mileposts[each(0..9)], mileposts[each(0..9)])
  expect_just_enough(
    ditch((one.0, one.1), :right, ("17", "27")),
    ditch((other.0, other.1), :right, ("20", "30")),
  )
}

test "a job is stretched just enough across the road, on either side or both" {
  offsets: List<(Text, Text)> = [
    ("0", "8"), ("8", "0"), ("4", "3"), ("2", "100"), ("3", "3"), ("100", "100"),
  ]
  sides = (each(Side.all), each(Side.all))
  for one in offsets {
    for other in offsets {
      expect_just_enough(
        ditch(("1", "2"), sides.0, (one.0, one.1)),
        ditch(("1.5", "3"), sides.1, (other.0, other.1)),
      )
    }
  }
}

test "a call can't be added to a closed job, or across roads, kinds or an unreadable form" {
  form = ditch(("1", "2"), :right, ("17", "27"))
  expect joined(form, form) == form
  expect added(Kept { number: 1, form, is_closed: true }, form, today) is none
  for odd in [
    Entry { ..form, road: :quarry },
    Entry { ..form, work: :pipe },
    Entry { ..form, to: "x" },
    Entry { ..form, date: none },
    Entry { ..form, date: date("2027-03-02") },
  ] {
    expect joined(form, odd) is none and joined(odd, form) is none
  }
}
