import time { Date }
import ./ground { Area, Span }

pub fn area(from: Int, to: Int, left: Int, right: Int) -> Area {
  Area { along: Span { from, to }, across: Span { from: left, to: right } }
}

pub fn date(text: Str) -> Date { Date.parse(text) else panic("not a date") }
