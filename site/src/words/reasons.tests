import ../county/book
import ../rules/fixtures { area, damage_at }

fn filed(id: Str) -> Record {
  book.all.first_where(record => record.id == id) else panic("no such record")
}

expect term(filed("AG-11").term)
  == "Nov 1 to Apr 15 each year, from Nov 1, 2024, through Apr 15, 2034"

expect term(filed("RW-101").term) == "at all times"
expect work(filed("DP-33")) == "ditches, pipes and potholes"
expect work(filed("RW-101")) == "all work"

test "a conflict names both parties and both records" {
  conflict = Ruling { verdict: :disputed(:conflict), basis: [filed("RW-102"), filed("RW-103")] }
  expect who(conflict) == "Disputed: County or Town"
  found = damage_at(area(12_672, 12_725, 17, 27))
  expect why(conflict, found) == "RW-102 (County) and RW-103 (Town) both cover this ground."
}
