import ../rules/ground { Area, Span }
import ./frames { Frame }

// A box over as much of some ground as is in the frame.
pub view Patch(frame: Frame, area: Area, children: view(), ...div) {
  live box = frame.place(area)

  if area.overlaps(frame.shown) {
    <div
      style.position="absolute"
      style.left="{@box.left}%"
      style.top="{@box.top}%"
      style.width="{@box.width}%"
      style.height="{@box.height}%"
      ...
    >
      children()
    </div>
  }
}

// A bar for part of a length of road, in a box that stands for the whole.
pub view Bar(whole: Span, part: Span, ...div) {
  live left = frames.percent(whole, part.from)

  <div
    style.position="absolute"
    style.left="{@left}%"
    style.width="{frames.percent(whole, part.to) - @left}%"
    ...
  ></div>
}
