// How a place is said.
import ../rules/entry { Entry }
import ../rules/ground { Area, Span }
import ../rules/mileposts
import ../rules/roads { Road }

pub fn along(span: Span) -> Text {
  (from, to) = (mileposts.from_feet(span.from), mileposts.from_feet(span.to))
  if from == to { "MP {from}" } else { "MP {from}–{to}" }
}

// A form's mileposts, as they were typed if they can't be read.
pub fn as_entered(form: Entry) -> Text {
  span = form.along() catch _ {
    if form.from.is_blank() and form.to.is_blank() { return "no mileposts" }
    from = if form.from.is_blank() { "?" } else { form.from.trim() }
    return if form.to.is_blank() { "MP {from}" } else { "MP {from}–{form.to.trim()}" }
  }

  along(span)
}

pub fn across(road: Road, area: Area) -> Text {
  Span { from, to } = area.across
  match area.side() {
    :left => "{-to}–{-from} ft {road.left} of center"
    :right => "{from}–{to} ft {road.right} of center"
    :both => "{-from} ft {road.left} to {to} ft {road.right} of center"
  }
}

pub fn size(area: Area) -> Text {
  "{area.along.length().with_commas()} × {area.across.length()} ft"
}

pub fn in_full(road: Road, area: Area) -> Text {
  "{along(area.along)}, {across(road, area)} ({size(area)})"
}
