// Divides the damage into rectangles, each of which has one ruling.
import ./damage { Damage }
import ./ground { Area, Foot, Span }
import ./records { Record }
import ./ruling { Ruling, rule }

pub data Portion { area: Area, ruling: Ruling }

pub fn divide(records: [Record], damage: Damage) -> List<Portion> {
  claim never panics
  claim terminates

  // Each foot of the damage is in exactly one portion, and no other ground is in any.
  claim every foot: Foot {
    times_covered(result, foot) == once_if(damage.area.has(foot))
  }

  // A portion's ruling is the one that each of its feet would get by itself.
  claim every portion in result { is_faithful(portion, records, damage) }

  whole = damage.area
  var portions = List<Portion>(), from = whole.along.from
  while from < whole.along.to {
    // The work moves along the road, a stretch at a time.
    invariant whole.along.from <= from <= whole.along.to

    // All the damage behind `from` is covered once, and none ahead of it is.
    invariant every foot: Foot {
      times_covered(portions, foot) == once_if(whole.has(foot) and foot.along < from)
    }

    // Growing a portion never gives a foot the wrong ruling.
    invariant every portion in portions { is_faithful(portion, records, damage) }

    stretch = first_stretch(records, Span { from, to: whole.along.to })
    strips = divide_across(records, damage, stretch)
    spec before = portions
    for at, strip in strips {
      invariant every foot: Foot {
        times_covered(portions, foot)
          == times_covered(before, foot) + times_covered(strips[..at], foot)
      }

      invariant every portion in portions { is_faithful(portion, records, damage) }

      add(edit portions, strip)
    }

    from = stretch.to
  }

  portions
}

spec fn times_covered(portions: [Portion], foot: Foot) -> Int {
  portions.count(portion => portion.area.has(foot))
}

spec fn once_if(condition: Bool) -> Int {
  if condition { 1 } else { 0 }
}

spec fn is_faithful(portion: Portion, records: [Record], damage: Damage) -> Bool {
  every foot: Foot {
    if portion.area.has(foot) { portion.ruling == rule(records, damage, foot) }
  }
}

// No record begins or ends partway along the stretch.
spec fn is_uniform(stretch: Span, records: [Record]) -> Bool {
  every record in records {
    not (stretch.from < record.along.from < stretch.to)
      and not (stretch.from < record.along.to < stretch.to)
  }
}

// Returns as much of the span as comes before the next place where a record begins or ends.
fn first_stretch(records: [Record], span: Span) -> Span {
  claim result.from == span.from and result.to <= span.to and is_uniform(result, records)

  var to = span.to
  for record in records {
    if span.from < record.along.from < to { to = record.along.from }
    if span.from < record.along.to < to { to = record.along.to }
  }

  Span { from: span.from, to }
}

// A road is narrow enough to cross a foot at a time.
fn divide_across(records: [Record], damage: Damage, stretch: Span) -> List<Portion> {
  proved require is_uniform(stretch, records)
  claim every foot: Foot {
    times_covered(result, foot)
      == once_if(stretch.has(foot.along) and damage.area.across.has(foot.across))
  }

  claim every strip in result { is_faithful(strip, records, damage) }

  width = damage.area.across
  var strips = List<Portion>()
  for across in width.from..width.to {
    invariant every foot: Foot {
      times_covered(strips, foot)
        == once_if(stretch.has(foot.along) and width.from <= foot.across < across)
    }

    invariant every strip in strips { is_faithful(strip, records, damage) }

    add(edit strips, thin_strip(records, damage, stretch, across))
  }

  strips
}

fn thin_strip(records: [Record], damage: Damage, stretch: Span, across: Int) -> Portion {
  proved require is_uniform(stretch, records)
  claim every foot: Foot {
    result.area.has(foot) == (stretch.has(foot.along) and foot.across == across)
  }

  claim is_faithful(result, records, damage)

  first = Foot { along: stretch.from, across }
  prove every foot: Foot {
    if stretch.has(foot.along) and foot.across == across {
      rule(records, damage, first) == rule(records, damage, foot)
    }
  } by {
    if stretch.has(foot.along) and foot.across == across {
      ruling.rules_alike(records, damage, first, foot)
    }
  }

  Portion {
    area: Area { along: stretch, across: Span { from: across, to: across + 1 } },
    ruling: rule(records, damage, first),
  }
}

// Grows a neighbor that has the same ruling, if there is one, so that the list stays short.
fn add(edit portions: List<Portion>, piece: Portion) {
  claim every foot: Foot {
    times_covered(portions, foot)
      == times_covered(old portions, foot) + once_if(piece.area.has(foot))
  }

  for at, portion in portions {
    if portion.area.joined(piece.area) is some(whole) and portion.ruling == piece.ruling {
      portions[at].area = whole
      return
    }
  }

  portions.push(piece)
}
