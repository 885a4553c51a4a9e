import ./fixtures { area, damage_at, date, record_for }
import ./terms { Term }

const june = Record {
  ..record_for(:town, :agreement),
  term: Term { first: date("2027-06-01"), last: date("2027-06-30") },
}

test "an agreement turns on its first day, and on the day after its last" {
  found = turns([june], damage_at(area(0, 9, 0, 9)))
  expect found.map(turn => ("{turn.date}", turn.begins))
    == [("2027-06-01", true), ("2027-07-01", false)]
}

test "an agreement that a permit overrides changes nothing" {
  expect turns([june, record_for(:okafor, :permit)], damage_at(area(0, 9, 0, 9))) == []
}

test "the outlook stops where the calendar does" {
  expect turns([june], damage_at(area(0, 9, 0, 9), day: "9999-12-30")) == []
}
