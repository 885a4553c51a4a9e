// Places on a road, in whole feet. One axis runs along the road from milepost 0. The other runs
// across it from the centerline, and is negative on the left as the mileposts rise.

// One square foot, named by its lower edge on each axis.
pub data Foot { along: Int, across: Int }

// The whole feet between this one and the centerline, so 0 for the first foot on either side.
pub fn Foot.offset(self) -> Int {
  claim result == min(@across.abs(), (@across + 1).abs())

  if @across < 0 { -1 - @across } else { @across }
}

pub type Side = left | right | both

pub fn Side.has(self, foot: Foot) -> Bool {
  match self {
    :left => foot.across < 0
    :right => foot.across >= 0
    :both => true
  }
}

// A span stops short of `to`, so two that meet at a line share no foot.
pub data Span { from: Int, to: Int } where from < to

// The ends may come in either order. If they're the same, the span is the one foot there.
pub fn span_between(one: Int, other: Int, limit: Int) -> Span {
  if one != other { return Span { from: min(one, other), to: max(one, other) } }
  from = min(one, limit - 1)
  Span { from, to: from + 1 }
}

pub fn Span.length(self) -> Int { @to - @from }

pub fn Span.has(self, at: Int) -> Bool { @from <= at < @to }

pub fn Span.overlaps(self, other: Span) -> Bool { @from < other.to and other.from < @to }

pub fn Span.contains(self, other: Span) -> Bool { @from <= other.from and other.to <= @to }

pub fn Span.stretched_over(self, other: Span) -> Span {
  Span { from: min(@from, other.from), to: max(@to, other.to) }
}

pub data Area { along: Span, across: Span }

// Returns the smallest area that has both feet.
pub fn Area.between(one: Foot, other: Foot) -> Area {
  Area {
    along: Span { from: min(one.along, other.along), to: max(one.along, other.along) + 1 },
    across: Span { from: min(one.across, other.across), to: max(one.across, other.across) + 1 },
  }
}

pub fn Area.has(self, foot: Foot) -> Bool {
  claim result
    == (@along.from <= foot.along < @along.to and @across.from <= foot.across < @across.to)

  @along.has(foot.along) and @across.has(foot.across)
}

pub fn Area.overlaps(self, other: Area) -> Bool {
  claim result == any foot: Foot { @has(foot) and other.has(foot) }

  // If they share any foot, they share this one.
  spec corner = Foot {
    along: max(@along.from, other.along.from),
    across: max(@across.from, other.across.from),
  }

  prove (@has(corner) and other.has(corner))
    == (@along.overlaps(other.along) and @across.overlaps(other.across))

  @along.overlaps(other.along) and @across.overlaps(other.across)
}

pub fn Area.contains(self, other: Area) -> Bool {
  claim result == every foot: Foot {
    if other.has(foot) { @has(foot) }
  }

  // If any foot of the other is outside, one of these corners is.
  prove other.has(Foot { along: other.along.from, across: other.across.from })
  prove other.has(Foot { along: other.along.to - 1, across: other.across.to - 1 })

  @along.contains(other.along) and @across.contains(other.across)
}

pub fn Area.stretched_over(self, other: Area) -> Area {
  claim result.contains(self) and result.contains(other)
  claim every outer: Area {
    if outer.contains(self) and outer.contains(other) { outer.contains(result) }
  }

  Area { along: @along.stretched_over(other.along), across: @across.stretched_over(other.across) }
}

pub fn Area.side(self) -> Side {
  if @across.to <= 0 { :left } else if @across.from >= 0 { :right } else { :both }
}

// Returns the two as one area, if `next` carries on from the whole of this one's far edge.
pub fn Area.joined(self, next: Area) -> Area? {
  claim if result is some(whole) {
    every foot: Foot {
      whole.has(foot) == (@has(foot) or next.has(foot)) and not (@has(foot) and next.has(foot))
    }
  }

  if @across == next.across and @along.to == next.along.from {
    return Area { along: Span { from: @along.from, to: next.along.to }, across: @across }
  }

  if @along == next.along and @across.to == next.across.from {
    return Area { along: @along, across: Span { from: @across.from, to: next.across.to } }
  }

  none
}
