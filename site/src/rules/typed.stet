// What the form's fields say, spelled out for claims, apart from the code that reads them.
import ./entry { Entry, Field }
import ./ground { Foot }
import ./mileposts { Milepost }
import ./roads { Road }

// The nearest foot to a milepost that's on the road.
pub spec fn milepost_feet(text: Str, road: Road) -> Int? {
  if text.is_blank() { return none }
  milepost = try Milepost.read(text.trim().replace(",", "."))
  if 0 <= milepost.units <= road.end.units { (milepost.units * 5280 + 500) / 1000 } else { none }
}

pub spec fn offset_feet(text: Str) -> Int? {
  if text.is_blank() { return none }
  feet = try parsed_int(text.trim())
  if 0 <= feet <= 100 { feet } else { none }
}

pub spec fn is_at_fault(form: Entry, field: Field) -> Bool {
  (first, second) = (offset_feet(form.first_offset), offset_feet(form.second_offset))
  match field {
    :from => milepost_feet(form.from, form.road) is none
    :to => milepost_feet(form.to, form.road) is none and not form.to.is_blank()
    :first_offset => first is none
    :second_offset if form.side == :both => second is none or (first == 0 and second == 0)
    :second_offset => second is none and not form.second_offset.is_blank()
    :date => form.date is none
  }
}

pub spec fn is_within_mileposts(form: Entry, foot: Foot) -> Bool {
  from = milepost_feet(form.from, form.road) else return false
  to = milepost_feet(form.to, form.road) else from
  is_between(foot.along, from, to, form.road.feet())
}

pub spec fn is_within_offsets(form: Entry, foot: Foot) -> Bool {
  first = offset_feet(form.first_offset) else return false
  second = offset_feet(form.second_offset) else first
  match form.side {
    :left => foot.across < 0 and is_between(foot.offset(), first, second, 100)
    :right => foot.across >= 0 and is_between(foot.offset(), first, second, 100)
    :both => foot.offset() < if foot.across < 0 { first } else { second }
  }
}

// A pair of fields that can't be read rules out nothing on the chosen road and side.
pub spec fn could_include(form: Entry, foot: Foot) -> Bool {
  fits_along = if is_at_fault(form, :from) or is_at_fault(form, :to) {
    0 <= foot.along < form.road.feet()
  } else {
    is_within_mileposts(form, foot)
  }

  fits_across = if is_at_fault(form, :first_offset) or is_at_fault(form, :second_offset) {
    form.side.has(foot) and foot.offset() < 100
  } else {
    is_within_offsets(form, foot)
  }

  fits_along and fits_across
}

pub spec fn is_on_roadway(form: Entry) -> Bool {
  form.side == :both
    or (offset_feet(form.first_offset) is some(first) and first < form.road.shoulder)
    or (offset_feet(form.second_offset) is some(second) and second < form.road.shoulder)
}

pub spec fn differs_by_mistakes(spoiled: Entry, good: Entry) -> Bool {
  (spoiled.road, spoiled.work, spoiled.side) == (good.road, good.work, good.side)
    and spoiled.replies == good.replies
    and (spoiled.from == good.from or is_at_fault(spoiled, :from))
    and (spoiled.to == good.to or is_at_fault(spoiled, :to))
    and (spoiled.first_offset == good.first_offset or is_at_fault(spoiled, :first_offset))
    and (spoiled.second_offset == good.second_offset or is_at_fault(spoiled, :second_offset))
    and (spoiled.date == good.date or is_at_fault(spoiled, :date))
}

pub proof fn mistakes_rule_out_no_foot(good: Entry, spoiled: Entry, foot: Foot) {
  require every field: Field { not is_at_fault(good, field) }
  require differs_by_mistakes(spoiled, good)
  claim if could_include(good, foot) { could_include(spoiled, foot) }
}

// A single spot is the foot that begins there, or the last one that there is.
spec fn is_between(at: Int, one: Int, other: Int, limit: Int) -> Bool {
  if one == other { at == min(one, limit - 1) } else { one <= at < other or other <= at < one }
}
