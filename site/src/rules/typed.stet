// What the form's fields say, spelled out for claims, apart from the code that reads them.
import time { Date }
import ./entry { Entry, Field }
import ./ground { Foot }
import ./mileposts { Milepost }
import ./roads { Road }

// The nearest foot to a milepost that's on the road.
pub spec fn milepost_feet(text: Str, road: Road) -> Int? {
  if text.is_blank() { return none }
  milepost = try Milepost.read(text.trim().replace(",", "."))
  if 0 <= milepost.units <= road.end.units { (milepost.units * 5280 + 500) / 1000 } else { none }
}

pub spec fn offset_feet(text: Str) -> Int? {
  if text.is_blank() { return none }
  feet = try parsed_int(text.trim())
  if 0 <= feet <= 100 { feet } else { none }
}

pub spec fn is_at_fault(form: Entry, field: Field, today: Date) -> Bool {
  (first, second) = (offset_feet(form.first_offset), offset_feet(form.second_offset))
  match field {
    :from => milepost_feet(form.from, form.road) is none
    :to => milepost_feet(form.to, form.road) is none and not form.to.is_blank()
    :first_offset => first is none
    :second_offset if form.side == :both => second is none or (first == 0 and second == 0)
    :second_offset => second is none and not form.second_offset.is_blank()
    :date => not (form.date is some(found) and found <= today)
  }
}

pub spec fn is_within_mileposts(form: Entry, foot: Foot) -> Bool {
  from = milepost_feet(form.from, form.road) else return false
  to = milepost_feet(form.to, form.road) else from
  is_between(foot.along, from, to, form.road.feet())
}

pub spec fn is_within_offsets(form: Entry, foot: Foot) -> Bool {
  first = offset_feet(form.first_offset) else return false
  second = offset_feet(form.second_offset) else first
  match form.side {
    :left => foot.across < 0 and is_between(foot.offset(), first, second, 100)
    :right => foot.across >= 0 and is_between(foot.offset(), first, second, 100)
    :both => foot.offset() < if foot.across < 0 { first } else { second }
  }
}

pub spec fn is_on_roadway(form: Entry) -> Bool {
  form.side == :both
    or (offset_feet(form.first_offset) is some(first) and first < form.road.shoulder)
    or (offset_feet(form.second_offset) is some(second) and second < form.road.shoulder)
}

// A single spot is the foot that begins there, or the last one that there is.
spec fn is_between(at: Int, one: Int, other: Int, limit: Int) -> Bool {
  if one == other { at == min(one, limit - 1) } else { one <= at < other or other <= at < one }
}
