import time { Date }
import ./answering
import ./damage { Answer, Damage, Question, Work }
import ./entry { Entry }
import ./ground { Area, Side, Span }
import ./parties { Party }
import ./records { Kind, Record }

pub fn area(from: Int, to: Int, left: Int, right: Int) -> Area {
  Area { along: Span { from, to }, across: Span { from: left, to: right } }
}

pub fn date(text: Str) -> Date { Date.parse(text) else panic("not a date") }

pub fn damage_at(where_it_is: Area, work: Work = :ditch, day: Str = "2027-01-08") -> Damage {
  Damage { road: :mill_creek, area: where_it_is, work, date: date(day) }
}

// A ditch that's clear of the road, with no question answered.
pub const filled = Entry {
  from: "1",
  to: "1.5",
  first_offset: "16",
  second_offset: "24",
  date: date("2027-01-08"),
}

pub fn area_of(entry: Entry) -> Area? {
  :ready(damage) = entry.read(date("2027-01-08")) else return none
  damage.area
}

pub fn answered(form: Entry, question: Question, given: Answer) -> Entry {
  answering.with_reply(form, answering.reply_to(form, question, given))
}

// The record reaches 33 feet from the centerline.
pub fn record_for(
  party: Party,
  kind: Kind,
  from: Int = 0,
  to: Int = 100,
  side: Side = :both,
) -> Record {
  Record {
    id: "{kind.name} {party.name} {from}",
    title: "",
    kind,
    party,
    road: :mill_creek,
    along: Span { from, to },
    side,
    offsets: Span { from: 0, to: 33 },
  }
}
