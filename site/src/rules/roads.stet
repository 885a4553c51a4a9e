import ./ground { Side, Span }
import ./mileposts { Milepost }

// The records say nothing about ground that's further than this from the centerline.
pub const max_offset = 100

// A side goes by its compass point, since left and right depend on which way the truck is facing.
// The lane and the shoulder end at the given number of feet from the centerline.
pub table Road | title: Str        | end: Milepost | left: Str | right: Str | lane: Int | shoulder: Int {
  mill_creek   | "Mill Creek Road" | 3.6           | "north"   | "south"    | 11        | 15
  quarry       | "Quarry Road"     | 2.4           | "west"    | "east"     | 12        | 16
  heron_lake   | "Heron Lake Road" | 2.0           | "north"   | "south"    | 10        | 12
}

pub fn Road.feet(self) -> Int { mileposts.to_feet(@end) }

pub fn Road.end_to_end(self) -> Span { Span { from: 0, to: @feet() } }

// The lanes and both shoulders.
pub fn Road.roadway(self) -> Span { Span { from: -@shoulder, to: @shoulder } }

pub fn Road.side_name(self, side: Side) -> Text {
  match side {
    :left => "{@left} side"
    :right => "{@right} side"
    :both => "both sides"
  }
}
