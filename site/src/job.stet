// The job in hand. Only the form is stored, and everything else follows from it.
import locale
import time { Date }
import ./county/book
import ./county/examples { Example }
import ./rules/damage { Answer, Damage, Question }
import ./rules/entry { Entry, Problem }
import ./rules/portions { Portion }
import ./rules/replies

pub var form = Example.town_line.entry(today())

live reading = @form.read()
pub live found: Damage? = if @reading is :ready(ready) { ready } else { none }
pub live problem: Problem? = if @reading is :unfinished(unfinished) { unfinished } else { none }

pub live shares: List<Portion> = if @found is some(found) {
  portions.divide(book.all, found)
} else {
  []
}

pub fn today() -> Date? { locale.local_date(Clock.now()) }

pub fn fill_in(take changed: Entry) { @form = changed }

pub fn answer(question: Question, given: Answer) {
  about = @found else return
  replies.note(edit @form.replies, about, question, given)
}
