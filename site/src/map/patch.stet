import ../rules/ground { Area }
import ./frames { Frame }

// A box over as much of some ground as is in the frame.
pub view Patch(frame: Frame, area: Area, children: view(), ...div) {
  live box = frame.place(area)

  if area.overlaps(frame.shown) {
    <div
      style.position="absolute"
      style.left="{@box.left}%"
      style.top="{@box.top}%"
      style.width="{@box.width}%"
      style.height="{@box.height}%"
      ...
    >
      children()
    </div>
  }
}
