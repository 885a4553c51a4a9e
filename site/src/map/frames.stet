// The ground that the map shows, and where things fall on it. Positions are in percent, so that
// the map can be any size.
import ../rules/ground { Area, Foot, Span }
import ../rules/mileposts { Milepost }
import ../rules/roads { Road, max_offset }

const least_length = 320
const least_reach = 60
const margin_across = 12

pub data Frame { shown: Area }

pub data Rectangle { left: F64, top: F64, width: F64, height: F64 }

pub fn whole(road: Road) -> Frame {
  along = road.end_to_end()
  Frame { shown: Area { along, across: Span { from: -least_reach, to: least_reach } } }
}

pub fn around(road: Road, damaged: Area) -> Frame {
  length = (damaged.along.length() * 4 / 3).clamp(least_length, road.feet())
  from = (damaged.along.from - (length - damaged.along.length()) / 2).clamp(0, road.feet() - length)
  reach =
    (max(-damaged.across.from, damaged.across.to) + margin_across).clamp(least_reach, max_offset)
  along = Span { from, to: from + length }
  Frame { shown: Area { along, across: Span { from: -reach, to: reach } } }
}

// Whatever lies past either end of the span is put at that end.
pub fn percent(span: Span, at: Int) -> F64 {
  (F64(at - span.from) * 100.0 / F64(span.length())).clamp(0.0, 100.0)
}

pub fn Frame.place(self, area: Area) -> Rectangle {
  (left, right) = (percent(@shown.along, area.along.from), percent(@shown.along, area.along.to))
  (top, bottom) = (percent(@shown.across, area.across.from), percent(@shown.across, area.across.to))
  Rectangle { left, top, width: right - left, height: bottom - top }
}

// Returns the foot that lies at these fractions of the map's width and height, or the nearest one.
pub fn Frame.foot_at(self, left: F64, top: F64) -> Foot {
  Foot { along: partway(@shown.along, left), across: partway(@shown.across, top) }
}

fn partway(span: Span, fraction: F64) -> Int {
  span.from + (fraction * F64(span.length())).floor().to_int_clamped(0, span.length() - 1)
}

// Returns a few round mileposts, none so near an edge that its label would be cut off.
pub fn Frame.ticks(self) -> List<Milepost> {
  inset = @shown.along.length() / 16
  first = mileposts.from_feet(@shown.along.from + inset).units
  last = mileposts.from_feet(@shown.along.to - inset).units
  step = [10, 20, 50, 100, 200, 500].first_where(size => (last - first) / size < 6) else 1000
  var ticks = List<Milepost>()
  for count in first.ceil_div(step)..=last / step { ticks.push(Milepost.units(count * step)) }
  ticks
}

// A pin points at the middle of its area. Its head moves aside if another's is in the way.
pub data PinSpot { left: F64, point: F64, head_left: F64, head: F64 }

// This is about a pin's height on any map, and its width on a phone's.
const pin_size = 8.0

pub fn Frame.pin_spots(self, areas: [Area]) -> List<PinSpot> {
  var spots = List<PinSpot>()
  for area in areas {
    box = @place(area)
    (left, point) = (box.left + box.width / 2.0, box.top + box.height / 2.0)
    (head_left, head) = room_near(spots, left, point) else (left, point)
    spots.push(PinSpot { left, point, head_left, head })
  }

  spots
}

// Steps sideways and up or down, best first. A head that stays over its own milepost reads best.
const steps_aside: List<(Int, Int)> = List
  .filled_by(25 * 25, at => (12 - at / 25, 12 - at % 25))
  .sorted_by(((sideways, down)) => 20 * sideways * sideways + down * down)

fn room_near(spots: [PinSpot], left: F64, point: F64) -> (F64, F64)? {
  toward_road = if point < 50.0 { pin_size } else { -pin_size }
  for (sideways, down) in steps_aside {
    (head_left, head) = (left + F64(sideways) * pin_size, point + F64(down) * toward_road)
    is_on_map = 0.0 <= head_left <= 100.0 and 0.0 <= head <= 100.0
    if is_on_map and not is_taken(spots, head_left, head) { return (head_left, head) }
  }

  none
}

fn is_taken(spots: [PinSpot], left: F64, head: F64) -> Bool {
  spots.any(
    spot => (spot.head_left - left).abs() < pin_size - 1.0
      and (spot.head - head).abs() < pin_size - 0.1
  )
}
