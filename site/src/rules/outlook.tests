import ./fixtures { area, damage_at, date, record_for }
import ./records { Kind }
import ./terms { Term }

const june = Record {
  ..record_for(:town, :agreement),
  term: Term { first: date("2027-06-01"), last: date("2027-06-30") },
}

test "an agreement shifts the answer on its first day, and on the day after its last" {
  found = shifts([june], damage_at(area(0, 9, 0, 9)))
  expect found.map(shift => ("{shift.date}", shift.begins))
    == [("2027-06-01", true), ("2027-07-01", false)]
}

test "an agreement that a permit overrides changes nothing" {
  expect shifts([june, record_for(:okafor, :permit)], damage_at(area(0, 9, 0, 9))) == []
}

test "the outlook stops where the calendar does" {
  expect shifts([june], damage_at(area(0, 9, 0, 9), day: "9999-12-30")) == []
}

type Days = Int where -5 <= it <= 370
type Sketch { kind: Kind, first: Days, last: Days }
type Sketches = List<Sketch> where it.size <= 4

fn days_on(count: Int) -> Date {
  date("2027-01-08").plus_days(count) else panic("no such day")
}

test "the shifts fall on just the days when the portions change" (sketches: Sketches) {
  records = sketches.map(sketch => Record {
    ..record_for(:town, sketch.kind),
    term: Term {
      first: days_on(min(sketch.first, sketch.last)),
      last: days_on(max(sketch.first, sketch.last)),
    },
  })

  damage = damage_at(area(0, 1, 0, 1))
  daily = List.filled_by(366, count => portions.divide(records, Damage {
    ..damage,
    date: days_on(count),
  }))

  var changes = Set<Date>()
  for count in 1..daily.size {
    if daily[count] != daily[count - 1] { changes.add(days_on(count)) }
  }

  expect Set.of(shifts(records, damage).map(shift => shift.date)) == changes
}
