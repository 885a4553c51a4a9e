// The road from above. Its boundaries, driveways and wires are drawn from the record book.
import icons { Icon }
import ../county/book
import ../county/landmarks { Landmark }
import ../rules/ground { Area, Span }
import ../rules/records { Record }
import ../rules/roads { Road, max_offset }
import ./frames { Frame }
import ./patch { Patch }

const driveway_half_width = 9

pub view Scenery(road: Road, frame: Frame) {
  live here =
    book.all.filter(record => record.road == road and record.along.overlaps(frame.shown.along))

  <div class="scenery">
    for record in @here if record.kind is :right_of_way | :deed {
      <Holding record={record} frame={frame}/>
    }
    <Patch frame={frame} area={lengthwise(frame, road.shoulder + 8)} class="ditches"/>
    <Landmarks road={road} frame={frame}/>
    for record in @here if record.kind is :permit { <Permitted record={record} frame={frame}/> }
    <Patch frame={frame} area={lengthwise(frame, road.shoulder)} class="shoulders"/>
    <Patch frame={frame} area={lengthwise(frame, road.lane)} class="lanes"/>
  </div>
}

fn lengthwise(frame: Frame, reach: Int) -> Area {
  Area { along: frame.shown.along, across: Span { from: -reach, to: reach } }
}

view Holding(record: Record, frame: Frame) {
  for area in record.areas() key area.side() {
    <Patch
      frame={frame}
      area={area}
      class="holding {record.kind.name} {area.side().name} tint-{record.party.name}"
      class.runs-off={not frame.shown.across.contains(area.across)}
    >
      <span>
        if record.kind == :deed {
          {record.party.title}
        } else {
          "{record.party.short} · {record.offsets.to} ft"
        }
      </span>
    </Patch>
  }
}

view Permitted(record: Record, frame: Frame) {
  for area in record.areas() key area.side() {
    if record.only_if is some(:driveway(_)) {
      <Patch frame={frame} area={driveway_through(area)} class="driveway {area.side().name}">
        <Icon name={icons.house}/>
      </Patch>
    } else {
      <Patch frame={frame} area={area} class="wires"/>
    }
  }
}

// A driveway runs from the shoulder through the middle of its permit, and on off the map.
fn driveway_through(permit: Area) -> Area {
  middle = (permit.along.from + permit.along.to) / 2
  along = Span { from: middle - driveway_half_width, to: middle + driveway_half_width }
  if permit.side() == :left {
    return Area { along, across: Span { from: -max_offset, to: permit.across.to } }
  }

  Area { along, across: Span { from: permit.across.from, to: max_offset } }
}

view Landmarks(road: Road, frame: Frame) {
  for landmark in Landmark.all if landmark.road == road {
    <Patch frame={frame} area={landmark.area()} class="landmark {landmark.look.name}">
      <span>{landmark.title}</span>
    </Patch>
  }
}
