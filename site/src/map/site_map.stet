// The map of the site, with each portion of the damage in its party's color.
import ../calendar
import ../county/book
import ../job
import ../rules/damage { Damage }
import ../rules/ground { Area, Foot }
import ../rules/mileposts
import ../rules/placing
import ../rules/portions { Portion }
import ../rules/roads { Road }
import ../views/pins as marks { Pin, tint }
import ../words/places
import ./frames { Frame }
import ./locator { Locator }
import ./patch { Patch }
import ./scenery { Scenery }

pub view SiteMap(road: Road, found: Damage?, shares: List<Portion>) {
  live frame = if found is some(known) {
    frames.around(road, known.area)
  } else {
    frames.whole(road)
  }

  <figure>
    <DrawingBoard road={road} frame={@frame} shares={shares}/>
    <Ruler frame={@frame}/>
    if found is some(known) { <Locator found={known}/> }
    <figcaption class="note">
      if not job.is_closed { "Drag on the map to mark the damage. " }
      "The {road.left} side is at the top, and dashed lines mark the right-of-way."
    </figcaption>
  </figure>
}

// A press that moves fewer pixels than this is a click, and marks nothing.
const least_drag = 6.0

data Press { pointer: Int, x: F64, y: F64, foot: Foot }

// The form changes only when a drag ends, so one that's interrupted leaves it as it was.
view DrawingBoard(road: Road, frame: Frame, shares: List<Portion>) {
  var press: Press? = none
  var sketch: Area? = none

  fn foot_under(event: PointerEvent) -> Foot {
    frame.foot_at(event.x / event.width, event.y / event.height)
  }

  fn begin(event: PointerEvent) {
    if event.button != 0 or job.is_closed { return }
    @press = Press { pointer: event.id, x: event.x, y: event.y, foot: foot_under(event) }
    @sketch = none
  }

  fn follow(event: PointerEvent) {
    start = @press else return
    has_moved = (event.x - start.x).abs() + (event.y - start.y).abs() >= least_drag
    if event.id == start.pointer and has_moved {
      @sketch = Area.between(start.foot, foot_under(event))
    }
  }

  fn finish() {
    if @sketch is some(area) {
      job.swap_in(placing.placed_at(job.form, area), "Damage marked from the map.")
    }

    abandon()
  }

  fn abandon() { (@press, @sketch) = (none, none) }

  task abandon_at_escape {
    run while @press is not none

    await Window.wait_for_key("Escape")
    abandon()
  }

  <div
    class="map"
    class.closed={job.is_closed}
    role="img"
    aria-label="Map of {road.title}. Its numbered portions are listed below."
    on.pointerdown={begin(event)}
    on.pointermove={follow(event)}
    on.pointerup={finish()}
    on.pointercancel={abandon()}
  >
    <Scenery road={road} frame={frame}/>
    if @sketch is some(area)
        and placing.placed_at(job.form, area).read(calendar.day) is :ready(sketched) {
      <Portions frame={frame} shares={portions.divide(book.all, sketched)}/>
      <span class="readout">{places.in_full(road, sketched.area)}</span>
    } else {
      <Portions frame={frame} shares={shares}/>
    }
  </div>
}

view Portions(frame: Frame, shares: [Portion]) {
  live spots = frame.pin_spots(shares.map(portion => portion.area))

  for at, portion in shares key at {
    <Patch frame={frame} area={portion.area} class="portion tint-{tint(portion.ruling.verdict)}"/>
  }
  <svg class="stems">
    for at, spot in @spots key at {
      <line x1="{spot.left}%" y1="{spot.point}%" x2="{spot.head_left}%" y2="{spot.head}%"/>
    }
  </svg>
  for at, spot in @spots key at {
    portion = shares.get(at) else continue
    <div class="pinned" style.left="{spot.head_left}%" style.top="{spot.head}%">
      <Pin number={at + 1} verdict={portion.ruling.verdict}/>
    </div>
  }
}

view Ruler(frame: Frame) {
  <div class="ruler" aria-hidden="true">
    for tick in frame.ticks() {
      <span style.left="{frames.percent(frame.shown.along, mileposts.to_feet(tick))}%">
        "{tick}"
      </span>
    }
  </div>
}
