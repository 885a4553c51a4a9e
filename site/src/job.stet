// The job in hand. Only the form is stored, and everything else follows from it.
import locale
import time { Date }
import widgets/toasts
import ./county/book
import ./county/examples { Example }
import ./rules/damage { Answer, Damage, Question }
import ./rules/entry { Entry, Problem }
import ./rules/portions { Portion }
import ./rules/replies

pub var form = Example.town_line.entry(today())

live reading = @form.read()
pub live found: Damage? = if @reading is :ready(ready) { ready } else { none }
pub live problem: Problem? = if @reading is :unfinished(unfinished) { unfinished } else { none }

pub live shares: List<Portion> = if @found is some(found) {
  portions.divide(book.all, found)
} else {
  []
}

pub fn today() -> Date? { locale.local_date(Clock.now()) }

pub fn fill_in(take changed: Entry) {
  // Undo is withdrawn, since it would now throw this change away too.
  swap_in.stop()
  @form = changed
}

// Replaces several fields at once, with a chance to get them back.
pub action swap_in(other: Entry, notice: Text) {
  restart if running

  before = copy @form
  @form = other
  if await toasts.show_with_button(notice, "Undo") { @form = before }
}

pub fn answer(question: Question, given: Answer) {
  about = @found else return
  var answered = @form
  replies.note(edit answered.replies, about, question, given)
  fill_in(answered)
}
