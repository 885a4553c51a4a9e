// The records behind an answer, including those that were set aside.
import ./damage { Damage }
import ./portions { Portion }
import ./records { Record }

// `decides` has the positions of the portions whose rulings rest on the record.
pub data Exhibit { record: Record, decides: List<Int> }

// The highest layer comes first.
pub fn gather(records: [Record], damage: Damage, shares: [Portion]) -> List<Exhibit> {
  beneath = records.filter(record => record.reaches(damage)).sorted_by(record => -record.kind.layer)
  beneath.map(record => Exhibit { record, decides: resting_on(record, shares) })
}

fn resting_on(record: Record, shares: [Portion]) -> List<Int> {
  var positions = List<Int>()
  for at, portion in shares {
    if portion.ruling.basis.has(record) { positions.push(at) }
  }

  positions
}
