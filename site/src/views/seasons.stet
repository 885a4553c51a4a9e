// Tells the foreman when the answer would be different, as seasons and terms begin and end.
import ../county/book
import ../job
import ../rules/damage { Damage }
import ../rules/entry { Entry }
import ../rules/outlook { Turn }
import ../words/english
import ../words/reasons

pub view Seasons(found: Damage) {
  live turns = outlook.turns(book.all, found)

  <section class="panel seasons" aria-labelledby="seasons-title">
    <h2 id="seasons-title">"Will the answer change?"</h2>
    if @turns.is_empty() {
      <p class="note">"It stays the same for at least a year from {english.date(found.date)}."</p>
    }
    for at, turn in @turns key at { <Change turn={turn}/> }
  </section>
}

view Change(turn: Turn) {
  live day = english.date(turn.date)

  <div class="turn tint-{turn.record.party.name}" class.ends={not turn.begins}>
    <p>
      <b>{@day}</b>
      <span class="note">
        "{reasons.citation(turn.record)} ({turn.record.party.short}) "
        if turn.begins { "starts to apply." } else { "no longer applies." }
      </span>
    </p>
    <button
      class="small"
      aria-label="See it on {@day}"
      on.click={job.swap_in(Entry { ..job.form, date: turn.date }, "Date set to {@day}.")}
    >
      "See it"
    </button>
  </div>
}
