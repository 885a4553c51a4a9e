// The job in hand, which may be one of the kept jobs. Its answer follows from its form and the
// calendar.
import storage
import ./calendar
import ./county/book
import ./county/examples { Example }
import ./rules/advising
import ./rules/answering
import ./rules/changes { Change }
import ./rules/damage { Answer, Damage, Question }
import ./rules/entry { Entry, Problem }
import ./rules/follow_ups
import ./rules/kept { Kept }
import ./rules/portions { Portion }
import ./shelf
import ./undo { Addition, Swap }

var opened_on = calendar.today()

// Each tab has its own job in hand, so that tomorrow's visit doesn't begin with today's answers.
live saved_number = storage.slot<Int?>("job number", none, area: :session, shows_notice: false)

pub live kept_job: Kept? = if @saved_number.value is some(kept_as) {
  shelf.jobs.get(kept_as)
} else {
  none
}

pub live number = @kept_job?.number
pub live deleted_number: Int? = if @kept_job is none { @saved_number.value } else { none }
pub live is_closed = @kept_job?.is_closed else false
pub live form_turns = @kept_job?.form_turns() else Map()

// This is an unkept job's form, or a copy of a kept one's, which stays in hand if that job is
// deleted. A kept job has its own notice when it can't be saved.
live own_form = storage.slot(
  "job",
  Example.town_line.entry(@opened_on),
  area: :session,
  shows_notice: @kept_job is none,
)

pub live form = @kept_job?.form else @own_form.value

live reading = @form.read(calendar.day)
pub live found: Damage? = if @reading is :ready(ready) { ready } else { none }
pub live problem: Problem? = if @reading is :unfinished(unfinished) { unfinished } else { none }
pub live advice = advising.for_form(@form, calendar.day)

pub live answers = @form.answers()

pub live questions = if @found is some(found) {
  follow_ups.questions(book.all, found)
} else {
  follow_ups.questions_so_far(@answers)
}

pub live shares: List<Portion> = if @found is some(found) {
  portions.divide(book.all, found)
} else {
  []
}

task copy_kept_form {
  restart on @form

  if @kept_job is not none { @own_form.set(@form) }
}

pub data Hand { number: Int?, form: Entry }

pub live hand = Hand { number: @number, form: @form }

// Every edit and swap ends here, with the form that it leaves in hand.
fn hold(changed: Entry) {
  calendar.refresh()

  // A kept job may have just turned out to be deleted.
  if @kept_job is none { @own_form.set(changed) }
}

fn save(change: Change) {
  changed = changes.form_after(@form, change)
  if @number is some(kept_as) { shelf.change(kept_as, change) }
  hold(changed)
}

pub fn fill_in(changed: Entry) {
  // Undo is withdrawn, since it would now throw this change away too.
  undo.withdraw()
  save(:fill_in(@form, changed))
}

// An answer that's pressed again is still saved, since it's now later than any other that's waiting
// in another tab.
pub fn answer(question: Question, given: Answer) {
  if @answers.get(question) != given { undo.withdraw() }
  save(:answer(answering.reply_to(@form, question, given)))
}

// Puts `next` in hand. That changes a kept job only if it's the one that's in hand already.
pub fn take_up(next: Hand) {
  if @number is some(kept_as) and next.number == kept_as {
    shelf.change(kept_as, :fill_in(@form, next.form))
  }

  @saved_number.set(next.number)
  hold(next.form)
}

// Replaces several fields at once, with a chance to get them back.
pub fn swap_in(take other: Entry, notice: Str, is_run: Bool = false) {
  if @is_closed { return }
  swap(Hand { number: @number, form: other }, notice, is_run)
}

// Begins an unkept job.
pub fn begin(take other: Entry, notice: Str, is_run: Bool = false) {
  swap(Hand { number: none, form: other }, notice, is_run)
}

pub fn open(kept_as: Int) {
  other = shelf.jobs.get(kept_as) else return
  swap(Hand { number: kept_as, form: other.form }, "Job {kept_as} opened.", is_run: false)
}

fn swap(next: Hand, notice: Str, is_run: Bool) {
  before = @hand
  if next == before { return }
  take_up(next)
  undo.offer_for_swap(Swap { before, after: @hand, notice }, is_run)
}

// Returns false if the browser couldn't save the job, which stays in hand either way.
pub fn keep() -> Bool {
  @saved_number.set(shelf.keep(@form) else return false)
  true
}

// Adds the unkept job in hand to a kept one, which takes its place.
pub fn add_to(kept_as: Int) {
  // Both forms are read before anything is added, so this can't wait for the change.
  calendar.refresh()
  call = @form
  before = shelf.add_call(kept_as, call, calendar.day)
  @saved_number.set(kept_as)
  undo.offer_for_addition(Addition {
    call,
    number: kept_as,
    before,
    after: @form,
    form_turns: @form_turns,
  })
}
