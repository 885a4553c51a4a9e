// Short ways to write the county's records, in the mileposts that the paperwork uses.
import time { Date }
import ../rules/damage { Work }
import ../rules/ground { Side, Span }
import ../rules/mileposts { Milepost }
import ../rules/parties { Party }
import ../rules/records { Kind, Record }
import ../rules/roads { Road }
import ../rules/terms { MonthDay, Season, Term }

pub type Strip { road: Road, along: Span, side: Side, offsets: Span }

pub fn strip(road: Road, from: Milepost, to: Milepost, side: Side, near: Int, far: Int) -> Strip {
  along = Span { from: mileposts.to_feet(from), to: mileposts.to_feet(to) }
  Strip { road, along, side, offsets: Span { from: near, to: far } }
}

fn file(kind: Kind, id: Str, title: Str, party: Party, ground: Strip) -> Record {
  Strip { road, along, side, offsets } = ground
  Record { id, title, kind, party, road, along, side, offsets }
}

pub fn right_of_way(id: Str, title: Str, party: Party, ground: Strip) -> Record {
  file(:right_of_way, id, title, party, ground)
}

pub fn deed(id: Str, title: Str, party: Party, ground: Strip) -> Record {
  file(:deed, id, title, party, ground)
}

pub fn agreement(
  id: Str,
  title: Str,
  party: Party,
  ground: Strip,
  work: [Work],
  term: Term,
) -> Record {
  Record { ..file(:agreement, id, title, party, ground), work, term }
}

// The holder keeps up the driveway's apron, its pipe and the ditch at each end.
pub fn driveway(id: Str, title: Str, party: Party, ground: Strip, term: Term) -> Record {
  permit = file(:permit, id, title, party, ground)
  Record { ..permit, term, work: [:ditch, :pipe, :pothole], only_if: :driveway(party) }
}

// The co-op clears a tree that's in its wires.
pub fn power_line(id: Str, title: Str, ground: Strip) -> Record {
  Record { ..file(:permit, id, title, :electric, ground), work: [:tree], only_if: :hazard(:wires) }
}

pub fn since(first: Str, season: Season? = none) -> Term { Term { first: date(first), season } }

pub fn between(first: Str, last: Str, season: Season? = none) -> Term {
  Term { first: date(first), last: date(last), season }
}

pub fn yearly(first: (Int, Int), last: (Int, Int)) -> Season {
  Season {
    first: MonthDay { month: first.0, day: first.1 },
    last: MonthDay { month: last.0, day: last.1 },
  }
}

fn date(text: Str) -> Date {
  Date.parse(text) else panic("a record has a date that doesn't exist")
}
