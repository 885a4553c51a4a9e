// The job in hand. Only the form is stored, and everything else follows from it and the calendar.
import storage
import time { Date }
import widgets/toasts
import ./county/book
import ./county/examples { Example }
import ./rules/damage { Answer, Damage, Question }
import ./rules/entry { Entry, Problem }
import ./rules/follow_ups
import ./rules/portions { Portion }

var opened_on = today()

// This is `today()` for views and live values, which can't read the clock.
pub var calendar_day = today()

// Each tab keeps its own job, so that tomorrow's visit doesn't begin with today's date and answers.
live saved = storage.slot("job", Example.town_line.entry(@opened_on), area: :session)
pub live form = @saved.value

live reading = @form.read(@calendar_day)
pub live found: Damage? = if @reading is :ready(ready) { ready } else { none }
pub live problem: Problem? = if @reading is :unfinished(unfinished) { unfinished } else { none }
pub live advice = @form.advice(@calendar_day)

pub live answers = @form.answers()

pub live questions = if @found is some(found) {
  follow_ups.questions(book.all, found)
} else {
  follow_ups.questions_so_far(@answers)
}

pub live shares: List<Portion> = if @found is some(found) {
  portions.divide(book.all, found)
} else {
  []
}

pub fn today() -> Date { time.date(Clock.now() + 1m * Window.utc_offset_minutes()) }

task follow_calendar {
  loop {
    await sleep(1m)
    @calendar_day = today()
  }
}

fn save(take changed: Entry) {
  // Midnight may have passed since the last look, and today's date mustn't be refused.
  @calendar_day = today()
  @saved.set(changed)
}

pub fn fill_in(take changed: Entry) {
  // Undo is withdrawn, since it would now throw this change away too.
  offer_undo.stop()
  save(changed)
}

// Replaces several fields at once, with a chance to get them back.
pub fn swap_in(take other: Entry, notice: Str) {
  if other == @form { return }
  offer_undo(@form, notice)
  save(other)
}

// A slide is a run of swaps, and so is a look through the examples. One Undo takes back the run.
pub fn browse_to(take other: Entry, notice: Str) {
  if other == @form { return }
  if offer_undo.running and @last_offer is some(offer) and offer.notice == notice {
    offer_undo(offer.before, notice)
  } else {
    offer_undo(@form, notice)
  }

  save(other)
}

data Offer { before: Entry, notice: Text }

var last_offer: Offer? = none

action offer_undo(before: Entry, notice: Text) {
  restart if running

  @last_offer = Offer { before, notice }
  if await toasts.show_with_button(notice, "Undo") { save(before) }
}

pub fn answer(question: Question, given: Answer) {
  if @answers.get(question) == given { return }
  var answered = @form
  answered.answer(question, given)
  fill_in(answered)
}
