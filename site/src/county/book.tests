import ../rules/damage { Damage, Work }
import ../rules/fixtures { area, date }
import ../rules/ground { Area }
import ../rules/portions { Portion }
import ../rules/roads { Road }
import ../rules/ruling { Verdict }

fn whole_road(road: Road, work: Work, day: Str) -> List<Portion> {
  var damage = Damage { road, area: area(0, road.feet(), -100, 100), work, date: date(day) }
  for record in all {
    if record.only_if is some(question) { damage.answers[question] = :yes }
  }

  portions.divide(all, damage)
}

fn disputes(road: Road, day: Str = "2027-01-08") -> List<(Area, Verdict)> {
  disputed = whole_road(road, :ditch, day).filter(portion => portion.ruling.verdict is :disputed(_))
  disputed.map(portion => (portion.area, portion.ruling.verdict))
}

test "every record has its own number, and lies on its road" {
  expect Set.of(all.map(record => record.id)).size == all.size
  for record in all {
    expect record.along.to <= record.road.feet() and record.offsets.to <= roads.max_offset
  }
}

test "the book has just the overlaps and the gap that it's meant to" {
  expect disputes(:mill_creek) == [(area(12_672, 12_725, -30, 30), :disputed(:conflict))]
  expect disputes(:mill_creek, day: "2027-05-01") == [
    (area(3960, 4224, -40, -15), :disputed(:conflict)),
    (area(12_672, 12_725, -30, 30), :disputed(:conflict)),
  ]
  expect disputes(:quarry) == []
  expect disputes(:heron_lake) == [
    (area(6864, 6970, -25, 25), :disputed(:no_record)),
    (area(8448, 10_560, 17, 25), :disputed(:conflict)),
  ]
}

test "no deed or permit reaches a lane or a shoulder" {
  for record in all {
    if record.kind is :deed | :permit { expect record.offsets.from >= record.road.shoulder }
  }
}
