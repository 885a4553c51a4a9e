// The map of the site, with each portion of the damage in its party's color.
import ../rules/damage { Damage }
import ../rules/mileposts
import ../rules/portions { Portion }
import ../rules/roads { Road }
import ../views/marks { Pin, tint }
import ./frames { Frame }
import ./patch { Patch }
import ./scenery { Scenery }

pub view SiteMap(road: Road, found: Damage?, shares: List<Portion>) {
  live frame = if found is some(known) {
    frames.around(road, known.area)
  } else {
    frames.whole(road)
  }

  <figure>
    <div
      class="map"
      role="img"
      aria-label="Map of {road.title}. Its numbered portions are listed below."
    >
      <Scenery road={road} frame={@frame}/>
      <Portions frame={@frame} shares={shares}/>
    </div>
    <Ruler frame={@frame}/>
    <figcaption class="note">
      "The {road.left} side is at the top. Length and width are drawn to different scales."
    </figcaption>
  </figure>
}

view Portions(frame: Frame, shares: [Portion]) {
  for at, portion in shares key at {
    <Patch frame={frame} area={portion.area} class="portion tint-{tint(portion.ruling.verdict)}"/>
  }
  for at, spot in frame.pin_spots(shares.map(portion => portion.area)) key at {
    portion = shares.get(at) else continue
    <div
      class="stem"
      style.left="{spot.left}%"
      style.top="{min(spot.head, spot.point)}%"
      style.height="{(spot.head - spot.point).abs()}%"
    ></div>
    <div class="pinned" style.left="{spot.left}%" style.top="{spot.head}%">
      <Pin number={at + 1} verdict={portion.ruling.verdict}/>
    </div>
  }
}

view Ruler(frame: Frame) {
  <div class="ruler" aria-hidden="true">
    for tick in frame.ticks() {
      <span style.left="{frames.percent(frame.shown.along, mileposts.to_feet(tick))}%">
        "{tick}"
      </span>
    }
  </div>
}
