// Tells the foreman when the answer would be different, as seasons and terms begin and end.
import ../county/book
import ../rules/damage { Damage }
import ../rules/outlook { Shift }
import ../rules/portions
import ../words/english
import ../words/places
import ../words/reasons

pub view Seasons(found: Damage) {
  live shifts = outlook.shifts(book.all, found)

  <section class="panel seasons" aria-labelledby="seasons-title">
    <h2 id="seasons-title">"Will the answer change?"</h2>
    if @shifts.is_empty() {
      <p class="note">"It stays the same for at least a year from {english.date(found.date)}."</p>
    }
    for at, shift in @shifts key at { <ShiftRow shift={shift} found={found}/> }
  </section>
}

view ShiftRow(shift: Shift, found: Damage) {
  var is_open = false
  live day = english.date(shift.date)

  <div class="shift tint-{shift.record.party.name}" class.ends={not shift.begins}>
    <p>
      <b>{@day}</b>
      <span class="note">
        "{reasons.citation(shift.record)} ({shift.record.party.short}) "
        if shift.begins { "starts to apply." } else { "no longer applies." }
      </span>
    </p>
    <button
      class="small"
      aria-label="See it on {@day}"
      aria-expanded={@is_open}
      on.click={@is_open = not @is_open}
    >
      "See it"
    </button>
  </div>
  if @is_open {
    <ul class="preview" aria-label="If it were found on {@day}">
      for at, portion in portions.divide(book.all, Damage { ..found, date: shift.date }) key at {
        <li>
          <b>{reasons.who(portion.ruling)}</b>
          <span class="note">" {places.in_full(found.road, portion.area)}"</span>
        </li>
      }
    </ul>
  }
}
