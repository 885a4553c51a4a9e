// Calls to try, each of which lands somewhere that the records get interesting.
import time { Date }
import ../rules/damage { Work }
import ../rules/entry { Entry }
import ../rules/ground { Side }
import ../rules/placing
import ../rules/records { Record }
import ../rules/roads { Road }

pub table Example | title: Str {
  town_line       | "Ditch at the town line"
  oak             | "Oak across the road"
  crossing        | "Potholes at the tracks"
  field_drain     | "Field drain washout"
  lapsed_permit   | "Camp gate pipe"
  old_bridge      | "Nobody's pothole"
}

pub fn Example.entry(self, date: Date?) -> Entry {
  undated = match self {
    :town_line => call(:ditch, :mill_creek, ("2.34", "2.43"), :right, (17, 27))
    :oak => call(:tree, :mill_creek, ("1.87", "1.876"), :both, (52, 8))
    :crossing => call(:pothole, :quarry, ("1.08", "1.13"), :both, (10, 8))
    :field_drain => call(:ditch, :mill_creek, ("0.72", "0.93"), :left, (18, 30))
    :lapsed_permit => call(:pipe, :heron_lake, ("0.596", "0.604"), :right, (14, 22))
    :old_bridge => call(:pothole, :heron_lake, ("1.295", "1.31"), :left, (1, 9))
  }

  Entry { ..undated, date }
}

fn call(work: Work, road: Road, mileposts: (Str, Str), side: Side, offsets: (Int, Int)) -> Entry {
  Entry {
    work,
    road,
    from: mileposts.0,
    to: mileposts.1,
    side,
    first_offset: "{offsets.0}",
    second_offset: "{offsets.1}",
    date: none,
  }
}

// Makes up some damage at the start of a record's ground, of a kind that the record covers.
pub fn on_record(record: Record, date: Date?) -> Entry {
  var area = copy record.areas()[0]
  area.along.to = min(area.along.to, area.along.from + 100)
  placing.placed_at(Entry { work: record.work[0], road: record.road, date }, area)
}
