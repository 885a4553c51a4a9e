import ./damage { Answer }
import ./fixtures { area, damage_at, date, record_for }
import ./terms { Term }

const owner = record_for(:county, :right_of_way)
const agreement = record_for(:town, :agreement, side: :right)
const permit = Record { ..record_for(:okafor, :permit), only_if: :driveway(:okafor) }

fn verdict(records: [Record], across: Int = 20, touches: Answer = :unsure) -> Verdict {
  var damage = damage_at(area(0, 100, -40, 40))
  damage.answers[:driveway(:okafor)] = touches
  rule(records, damage, Foot { along: 50, across }).verdict
}

test "the owner is responsible out to the boundary, on both sides" {
  for across in [-33, 32] {
    expect verdict([owner], across: across) == :assigned(:county)
  }

  for across in [-34, 33] {
    expect verdict([owner], across: across) == :disputed(:no_record)
  }
}

test "an agreement overrides the owner, on its side alone" {
  expect verdict([owner, agreement], across: 0) == :assigned(:town)
  expect verdict([owner, agreement], across: -1) == :assigned(:county)
}

test "an agreement for other work or other dates is passed over" {
  others = [
    Record { ..agreement, work: [:tree, :pothole] },
    Record { ..agreement, term: Term { last: date("2027-01-07") } },
    Record { ..agreement, term: Term { first: date("2027-01-09") } },
    Record { ..agreement, road: :quarry },
  ]
  for other in others { expect verdict([owner, other]) == :assigned(:county) }
}

test "a permit waits on what the damage touches" {
  records = [permit, owner, agreement]
  expect verdict(records, touches: :yes) == :assigned(:okafor)
  expect verdict(records, touches: :no) == :assigned(:town)
  expect verdict(records, touches: :unsure) == :disputed(:unanswered)
}

test "two parties in one layer are in dispute, unless a higher layer settles it" {
  deed = record_for(:okafor, :deed)
  expect verdict([owner, deed]) == :disputed(:conflict)
  expect verdict([deed, owner]) == :disputed(:conflict)
  expect verdict([owner, deed, agreement]) == :assigned(:town)
}

test "two records that name the same party don't conflict" {
  expect verdict([owner, record_for(:county, :deed)]) == :assigned(:county)
}

fn ruling_on(records: [Record]) -> Ruling {
  rule(records, damage_at(area(0, 100, -40, 40)), Foot { along: 50, across: 20 })
}

test "a conflict rests on every rival, a waiting permit included, but not on the overridden owner" {
  rivals: List<Record> = [
    agreement,
    record_for(:drainage, :agreement),
    record_for(:yoder, :agreement),
    permit,
  ]
  expect ruling_on(rivals + [owner]) == Ruling { verdict: :disputed(:conflict), basis: rivals }
}

test "a waiting permit on ground with no owner is still named" {
  expect ruling_on([permit]) == Ruling { verdict: :disputed(:no_record), basis: [permit] }
  expect verdict([permit], touches: :yes) == :assigned(:okafor)
}
