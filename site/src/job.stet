// The job in hand, which may be one of the kept jobs. Its answer follows from its form and the
// calendar.
import storage
import widgets/toasts
import ./calendar
import ./county/book
import ./county/examples { Example }
import ./rules/changes { Change }
import ./rules/damage { Answer, Damage, Question }
import ./rules/entry { Entry, Problem }
import ./rules/follow_ups
import ./rules/kept { Kept }
import ./rules/parts { Part }
import ./rules/portions { Portion }
import ./rules/turns { Turn }
import ./shelf

var opened_on = calendar.today()

// Each tab has its own job in hand, so that tomorrow's visit doesn't begin with today's answers.
live saved_number = storage.slot<Int?>("job number", none, area: :session, shows_notice: false)

pub live kept_job: Kept? = if @saved_number.value is some(kept_as) {
  shelf.jobs.get(kept_as)
} else {
  none
}

pub live number = @kept_job?.number
pub live deleted_number: Int? = if @kept_job is none { @saved_number.value } else { none }
pub live is_closed = @kept_job?.is_closed else false

// A kept job has its own notice when it can't be saved.
live saved = storage.slot(
  "job",
  Example.town_line.entry(@opened_on),
  area: :session,
  shows_notice: @kept_job is none,
)

pub live form = @kept_job?.form else @saved.value

live reading = @form.read(calendar.day)
pub live found: Damage? = if @reading is :ready(ready) { ready } else { none }
pub live problem: Problem? = if @reading is :unfinished(unfinished) { unfinished } else { none }
pub live advice = @form.advice(calendar.day)

pub live answers = @form.answers()

pub live questions = if @found is some(found) {
  follow_ups.questions(book.all, found)
} else {
  follow_ups.questions_so_far(@answers)
}

pub live shares: List<Portion> = if @found is some(found) {
  portions.divide(book.all, found)
} else {
  []
}

// If a kept job is deleted while it's in hand, its form stays there, unkept.
task copy_kept_form {
  restart on @form

  if @kept_job is not none { @saved.set(@form) }
}

data Hand { number: Int?, form: Entry }

live hand = Hand { number: @number, form: @form }

// Changes the job in hand: by `change` if it's kept, and otherwise to `changed`.
fn save(take changed: Entry, change: Change) {
  calendar.refresh()
  if @number is some(kept_as) { shelf.change(kept_as, change) }

  // A kept job may have just turned out to be deleted.
  if @number is none { @saved.set(changed) }
}

// Puts `next` in hand. That changes a kept job only if it's the one that's in hand already.
fn move_to(next: Hand) {
  is_same_job = next.number == @number
  @saved_number.set(next.number)
  if is_same_job { return save(next.form, :fill_in(@form, next.form)) }
  calendar.refresh()
  @saved.set(next.form)
}

pub fn fill_in(take changed: Entry) {
  // Undo is withdrawn, since it would now throw this change away too.
  offer_undo.stop()
  save(changed, :fill_in(@form, changed))
}

// Replaces several fields at once, with a chance to get them back.
pub fn swap_in(take other: Entry, notice: Str, is_run: Bool = false) {
  if @is_closed { return }
  swap(Hand { number: @number, form: other }, notice, is_run)
}

// Begins an unkept job.
pub fn begin(take other: Entry, notice: Str, is_run: Bool = false) {
  swap(Hand { number: none, form: other }, notice, is_run)
}

pub fn open(kept_as: Int) {
  other = shelf.jobs.get(kept_as) else return
  swap(Hand { number: kept_as, form: other.form }, "Job {kept_as} opened.", is_run: false)
}

// A slide is a run of swaps, and so is a look through the examples. One Undo takes back the run.
fn swap(next: Hand, notice: Str, is_run: Bool) {
  if next == @hand { return }
  var before = @hand
  if is_run and offer_undo.running and @last_offer is some(offer) and offer.notice == notice {
    before = offer.before
  }

  move_to(next)
  offer_undo(Offer { before, after: @hand, notice })
}

live form_turns = @kept_job?.form_turns() else Map()

// After an addition, `replaced` is the form that the kept job had, and `form_turns` are those that
// it was left with.
data Offer {
  before: Hand,
  after: Hand,
  notice: Text,
  replaced: Entry? = none,
  form_turns: Map<Part, Turn> = Map(),
}

var last_offer: Offer? = none

action offer_undo(offer: Offer) {
  restart if running

  @last_offer = offer
  if not await toasts.show_with_button(offer.notice, "Undo") { return }
  if (offer.after.number, offer.replaced) is (some(kept_as), some(replaced)) {
    shelf.change(kept_as, :undo_addition(replaced, offer.after.form, offer.form_turns))
    if shelf.jobs.get(kept_as)?.form != replaced {
      toasts.show(
        "Job {kept_as} has just changed, so it wasn't put back.",
        kind: :error,
        duration: 20s,
      )
    }
  }

  move_to(offer.before)
}

// Undo would throw away what another tab has done to the job since, and can't change a closed one.
task withdraw_stale_undo {
  restart on @hand, @is_closed, @form_turns

  offer = @last_offer else return
  changes_job = offer.before.number == @number or offer.replaced is not none
  was_set_again = offer.replaced is not none and offer.form_turns != @form_turns
  if offer.after != @hand or was_set_again or (@is_closed and changes_job) { offer_undo.stop() }
}

// Returns false if the browser couldn't save the job, which stays in hand either way.
pub fn keep() -> Bool {
  @saved_number.set(shelf.keep(@form) else return false)
  true
}

// Adds the unkept job in hand to a kept one, which takes its place.
pub fn add_to(kept_as: Int) {
  calendar.refresh()
  before = @hand
  replaced = shelf.add_call(kept_as, before.form, calendar.day)
  @saved_number.set(kept_as)
  offer_undo(Offer {
    before,
    after: @hand,
    notice: "Added to Job {kept_as}.",
    replaced,
    form_turns: @form_turns,
  })
}

// An answer that's pressed again keeps its ground. It's still saved, since it's now later than any
// other that's waiting in another tab.
pub fn answer(question: Question, given: Answer) {
  var answered = @form
  if @answers.get(question) != given {
    answered.answer(question, given)
    offer_undo.stop()
  }

  reply = answered.replies.last_where(reply => (reply.question, reply.answer) == (question, given))
    else panic("it was just answered")
  save(answered, :answer(reply))
}
