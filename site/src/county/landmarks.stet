// Things that cross a road and help a crew find its place. They decide nothing.
import ../rules/ground { Area, Span }
import ../rules/mileposts { Milepost }
import ../rules/roads { Road, max_offset }

pub type Look = boundary | creek | highway | tracks

pub table Landmark | title: Str        | road: Road  | at: Milepost | half_width: Int | look: Look {
  mill_creek       | "Mill Creek"      | :mill_creek | 0.95         | 16              | :creek
  town_line        | "Alder town line" | :mill_creek | 2.4          | 1               | :boundary
  route_28         | "Route 28"        | :quarry     | 0.004        | 21              | :highway
  crossing         | "H&W tracks"      | :quarry     | 1.1          | 9               | :tracks
  heron_creek      | "Heron Creek"     | :heron_lake | 1.315        | 12              | :creek
}

pub fn Landmark.area(self) -> Area {
  middle = mileposts.to_feet(@at)
  Area {
    along: Span { from: middle - @half_width, to: middle + @half_width },
    across: Span { from: -max_offset, to: max_offset },
  }
}
