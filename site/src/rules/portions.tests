import ./fixtures { area, damage_at, record_for }
import ./ground { Side }
import ./parties { Party }
import ./records { Kind }
import ./ruling { Verdict }

fn verdicts(records: [Record], damaged: Area) -> List<(Area, Verdict)> {
  divide(records, damage_at(damaged)).map(portion => (portion.area, portion.ruling.verdict))
}

test "damage is split at a line, and ground that both sides claim is disputed" {
  records = [record_for(:county, :right_of_way, to: 60), record_for(:town, :right_of_way, from: 50)]
  expect verdicts(records, area(10, 90, 16, 24)) == [
    (area(10, 50, 16, 24), :assigned(:county)),
    (area(50, 60, 16, 24), :disputed(:conflict)),
    (area(60, 90, 16, 24), :assigned(:town)),
  ]
}

test "a record on one side doesn't cut up the other" {
  records = [
    record_for(:county, :right_of_way),
    record_for(:town, :agreement, from: 40, to: 60, side: :left),
  ]
  expect verdicts(records, area(10, 90, 16, 24)) == [(area(10, 90, 16, 24), :assigned(:county))]
}

test "with no records at all, everything is one dispute" {
  expect verdicts([], area(0, 9, -5, 5)) == [(area(0, 9, -5, 5), :disputed(:no_record))]
}

type Small = Int where 1 <= it <= 9
type Sketch { party: Party, kind: Kind, side: Side, from: Small, length: Small, reach: Small }

test "every foot gets the ruling that it would get alone, once" (sketches: List<Sketch>) {
  records = sketches.map(sketch => Record {
    ..record_for(sketch.party, sketch.kind, sketch.from, sketch.from + sketch.length, sketch.side),
    offsets: Span { from: 0, to: sketch.reach },
  })

  damage = damage_at(area(2, 14, -6, 6))
  portions = divide(records, damage)
  for along in 1..15 {
    for across in -7..7 {
      foot = Foot { along, across }
      found = portions.filter(portion => portion.area.has(foot)).map(portion => portion.ruling)
      expected: List<Ruling> = if damage.area.has(foot) {
        [rule(records, damage, foot)]
      } else {
        []
      }

      expect found == expected
    }
  }
}
