// Filling in a form's mileposts and distances for the foreman: from the map, from a second call, or
// from the slider.
import ./entry { Entry }
import ./ground { Area, span_between }
import ./mileposts { Milepost }
import ./roads { max_offset }

// Fills in the fields for an area, to the nearest thousandth of a mile.
pub fn placed_at(form: Entry, area: Area) -> Entry {
  claim (result.road, result.work, result.date, result.replies)
    == (form.road, form.work, form.date, form.replies)

  // The distances read back exactly, though the mileposts may not.
  claim if -max_offset <= area.across.from and area.across.to <= max_offset {
    result.across() succeeds and result.across() == area.across
  }

  across = area.across
  (first, second) = match area.side() {
    :left => (-across.to, -across.from)
    :right => (across.from, across.to)
    :both => (-across.from, across.to)
  }

  Entry {
    ..form,
    from: "{mileposts.from_feet(area.along.from)}",
    to: "{mileposts.from_feet(area.along.to)}",
    side: area.side(),
    first_offset: "{first}",
    second_offset: "{second}",
  }
}

// Widens the damage to take in another's that shares a foot with it, with the mileposts as they
// were typed. Returns none if either place can't be read.
pub fn stretched_over(form: Entry, other: Entry) -> Entry? {
  claim if result is some(stretched) {
    (stretched.road, stretched.work, stretched.date, stretched.replies)
      == (form.road, form.work, form.date, form.replies)
  }

  claim if form.road == other.road
      and form.area() is some(one)
      and other.area() is some(two)
      and one.overlaps(two) {
    result is some(stretched) and stretched.area() == one.stretched_over(two)
  }

  (ours, theirs) = (try form.area(), try other.area())
  if ours.contains(theirs) { return form }
  (our_low, our_high) = form.typed_ends() catch _ { return none }
  (their_low, their_high) = other.typed_ends() catch _ { return none }
  low = if their_low.feet < our_low.feet { their_low } else { our_low }
  high = if their_high.feet > our_high.feet { their_high } else { our_high }
  whole = ours.stretched_over(theirs)
  prove if form.road == other.road and ours.overlaps(theirs) {
    whole.along == span_between(low.feet, high.feet, form.road.feet())
  }

  prove -max_offset <= whole.across.from and whole.across.to <= max_offset
  placed = placed_at(form, whole)
  stretched = Entry { ..placed, from: low.text, to: high.text }
  prove stretched.across() returns across and across == whole.across
  prove if form.road == other.road {
    stretched.along() returns along and along == span_between(low.feet, high.feet, form.road.feet())
  }

  stretched
}

// Moves the damage to begin at a milepost, or as near it as the end of the road allows.
pub fn slid_to(form: Entry, start: Milepost) -> Entry {
  claim result == Entry { ..form, from: result.from, to: result.to }

  along = form.along() catch _ { return form }
  length = mileposts.from_feet(along.to) - mileposts.from_feet(along.from)
  from = start.clamp(0.0, form.road.end - length)
  Entry { ..form, from: "{from}", to: "{from + length}" }
}
