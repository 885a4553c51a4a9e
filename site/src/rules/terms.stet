// When an agreement or a permit is in force.
import time { Date }

// A day that comes round every year.
pub data MonthDay { month: Int, day: Int } where 1 <= month <= 12 and 1 <= day <= 31

fn MonthDay.ordinal(self) -> Int { @month * 32 + @day }

// Both days are included. A winter season's last day is earlier in the year than its first.
pub data Season { first: MonthDay, last: MonthDay }

pub fn Season.has(self, date: Date) -> Bool {
  spec has_begun = (date.month, date.day) >= (@first.month, @first.day)
  spec has_ended = (date.month, date.day) > (@last.month, @last.day)
  spec spans_new_year = (@last.month, @last.day) < (@first.month, @first.day)
  claim result
    == if spans_new_year { has_begun or not has_ended } else { has_begun and not has_ended }

  day = MonthDay { month: date.month, day: date.day }.ordinal()
  (first, last) = (@first.ordinal(), @last.ordinal())
  if first <= last { first <= day <= last } else { not (last < day < first) }
}

// Both days are included, and whatever is left out sets no limit.
pub data Term { first: Date? = none, last: Date? = none, season: Season? = none }

pub fn Term.starts_after(self, date: Date) -> Bool { @first is some(first) and date < first }

pub fn Term.ends_before(self, date: Date) -> Bool { @last is some(last) and last < date }

pub fn Term.has(self, date: Date) -> Bool {
  if @starts_after(date) or @ends_before(date) { return false }
  season = @season else return true
  season.has(date)
}
