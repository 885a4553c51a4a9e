// The claims take the records as filed. These try each agreement against its paperwork.
import ../rules/damage { Answer, Damage, Question }
import ../rules/ground { Area, Foot }
import ../rules/ruling
import ./book

// One foot that the record covers, the work that it's for, and days on each side of its limits.
type Paperwork {
  id: Text,
  party: Party,
  spot: (Road, Milepost, Int),
  is_on_both_sides: Bool = false,
  work: List<Work>,
  days_in: Text,
  days_out: Text,
}

const paperwork: List<Paperwork> = [
  Paperwork {
    id: "AG-11",
    party: :town,
    spot: (:mill_creek, 2.39, 20),
    work: [:ditch, :pipe],
    days_in: "2024-11-01 2027-04-15 2027-11-01 2034-04-15",
    days_out: "2024-04-15 2027-04-16 2027-10-31 2034-11-01",
  },
  Paperwork {
    id: "AG-12",
    party: :county,
    spot: (:mill_creek, 3.0, 5),
    is_on_both_sides: true,
    work: [:pothole],
    days_in: "2022-05-01 2027-10-31",
    days_out: "2021-10-31 2027-04-30 2027-11-01",
  },
  Paperwork {
    id: "AG-13",
    party: :town,
    spot: (:mill_creek, 2.0, 5),
    is_on_both_sides: true,
    work: [:tree],
    days_in: "2015-01-01 2024-12-31",
    days_out: "2014-12-31 2025-01-01",
  },
  Paperwork {
    id: "AG-14",
    party: :drainage,
    spot: (:mill_creek, 0.5, -20),
    work: [:ditch, :pipe],
    days_in: "2009-03-15 9999-12-31",
    days_out: "2009-03-14",
  },
  Paperwork {
    id: "AG-15",
    party: :yoder,
    spot: (:mill_creek, 0.77, -20),
    work: [:ditch],
    days_in: "2021-04-01 2027-06-30",
    days_out: "2020-06-30 2027-03-31 2027-07-01",
  },
  Paperwork {
    id: "AG-21",
    party: :county,
    spot: (:quarry, 0.04, 5),
    is_on_both_sides: true,
    work: [:tree, :pothole],
    days_in: "2023-07-01 2033-06-30",
    days_out: "2023-06-30 2033-07-01",
  },
  Paperwork {
    id: "AG-22",
    party: :quarry,
    spot: (:quarry, 1.5, -1),
    work: [:pothole],
    days_in: "2020-03-01 2027-11-30",
    days_out: "2019-11-30 2027-12-01 2028-02-29",
  },
  Paperwork {
    id: "AG-23",
    party: :camp,
    spot: (:heron_lake, 0.8, 20),
    work: [:tree],
    days_in: "2019-06-01 2027-08-31",
    days_out: "2018-08-31 2027-05-31 2027-09-01",
  },
]

fn Paperwork.decides(self, across: Int, work: Work, day: Str) -> Bool {
  foot = Foot { along: mileposts.to_feet(@spot.1), across }
  damage = Damage { road: @spot.0, area: Area.between(foot, foot), work, date: date(day) }
  ruling.rule(book.all, damage, foot).basis
    .any(record => record.id == @id and record.party == @party)
}

test "each agreement in the book applies just within its dates, side and kind of work" {
  agreements = book.all.filter(record => record.kind == :agreement)
  expect agreements.map(record => record.id) == paperwork.map(paper => paper.id)
  for paper in paperwork {
    across = paper.spot.2
    for work in Work.all {
      for day in paper.days_in.words() {
        expect paper.decides(across, work, day) == paper.work.has(work)
        expect paper.decides(-1 - across, work, day)
          == (paper.work.has(work) and paper.is_on_both_sides)
      }

      for day in paper.days_out.words() { expect not paper.decides(across, work, day) }
    }
  }
}

test "each permit in the book makes it the holder's job only after a yes about what's theirs" {
  for permit in book.all.filter(record => record.kind == :permit) {
    area = permit.areas()[0]
    foot = Foot { along: area.along.from, across: area.across.from }
    is_power_line = permit.party == :electric
    question: Question = if is_power_line { :hazard(:wires) } else { :driveway(permit.party) }
    for work in Work.all {
      for answer in Answer.all {
        // Every permit was in force on this day.
        var damage = Damage { road: permit.road, area, work, date: date("2024-01-15") }
        damage.answers[question] = answer
        is_theirs = ruling.rule(book.all, damage, foot).verdict == :assigned(permit.party)
        expect is_theirs == (answer == :yes and (work == :tree) == is_power_line)
      }
    }
  }
}
