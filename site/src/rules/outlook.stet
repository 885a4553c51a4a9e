// The days in the coming year on which the same damage would be ruled on differently.
import time { Date }
import ./damage { Damage }
import ./portions
import ./records { Record }

// `date` is the first day on which the record applies, or the first on which it no longer does.
pub data Shift { date: Date, record: Record, begins: Bool }

pub fn shifts(records: [Record], damage: Damage) -> List<Shift> {
  beneath = records.filter(record => record.reaches(damage))
  var found = List<Shift>(), eve = damage
  for _ in 0..365 {
    day = Damage { ..eve, date: eve.date.plus_days(1) else break }
    for record in beneath {
      begins = record.standing(day).counts()
      if begins == record.standing(eve).counts() { continue }
      if decides_anything(record, beneath, if begins { day } else { eve }) {
        found.push(Shift { date: day.date, record, begins })
      }
    }

    eve = day
  }

  found
}

fn decides_anything(record: Record, records: [Record], damage: Damage) -> Bool {
  portions.divide(records, damage).any(portion => portion.ruling.basis.has(record))
}
