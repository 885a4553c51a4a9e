// Whether a kept job's site has been secured.
import icons { Icon }
import ../calendar
import ../rules/damage { Damage }
import ../rules/kept { Kept }
import ../rules/securing { Secured }
import ../shelf
import ../words/english
import ../words/places

pub view Cones(kept: Kept, found: Damage?) {
  live counts = kept.is_secured(calendar.day)

  <section class="cones" class.counts={@counts} aria-label="Secured" tabindex="-1">
    <p role="status">
      if kept.secured is some(mark) {
        if @counts {
          <b>"Secured on {english.date(mark.day)}."</b>
        } else {
          "Marked secured on {english.date(mark.day)}, but {why_not(mark, found)}"
        }
        " "
        <button
          class="link"
          disabled={kept.is_closed}
          aria-label="Take back the secured mark"
          on.click={shelf.change(kept.number, :take_back_secured)}
        >
          "Take back"
        </button>
      } else if found is none {
        "Finish the form to mark it secured."
      } else {
        "Not marked secured."
      }
    </p>
    if found is some(damage) and not @counts {
      <button
        disabled={kept.is_closed}
        on.click={shelf.change(kept.number, :mark_secured(securing.mark(damage, calendar.today())))}
      >
        <Icon name={icons.traffic_cone}/>"Mark secured"
      </button>
    }
  </section>
}

fn why_not(mark: Secured, found: Damage?) -> Text {
  damage = found else return "no mark counts while the form can't be read."
  if mark.takes_in(damage) { return "another danger has been reported since." }
  "that covered only {mark.road.title} at {places.in_full(mark.road, mark.area)}."
}
