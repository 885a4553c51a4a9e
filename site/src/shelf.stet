// The kept jobs, in the browser's storage. Each has a key of its own, so that saving one can't
// touch another, whichever tab does it.
import json
import page
import storage
import time { Date }
import ./county/book
import ./rules/additions
import ./rules/backlog { Pending }
import ./rules/changes { Change }
import ./rules/entry { Entry }
import ./rules/kept { Kept }

const prefix = "kept/"

// This area outlasts a crash, too.
const area = page.StorageArea.unsent

// This takes a deleted job's place, so that its number is never used again.
const deleted = "deleted"

// The changes that the browser wouldn't save. They show in this tab, and are tried again.
pub var unsaved = Map<Int, List<Pending>>()

pub var jobs = Map<Int, Kept>()

// Another version of the page may have saved these. They're left as they are.
pub var unreadable = List<Int>()

task read_at_start { read_all() }

live other_tabs = storage.watch(prefix, on.outside_change: read_all())

fn key_of(number: Int) -> Text { "{prefix}{number}" }

fn numbers_used() -> List<Int> {
  Storage.keys(area).filter_map(key => key.strip_prefix(prefix)?.to_int())
}

fn read_all() {
  numbers = numbers_used().filter(number => Storage.get(area, key_of(number)) != deleted)
  @jobs = Map.of(numbers.filter_map(number => newest(number)), job => (job.number, job))
  @unreadable = numbers.filter(number => not @jobs.has(number)).sorted()
  @unsaved.retain((number, _) => not @unreadable.has(number) and numbers.has(number))
}

fn last_saved(number: Int) -> Kept? {
  job = try json.try_decode<Kept>(try Storage.get(area, key_of(number)))
  if job.number == number { job } else { none }
}

pub fn newest(number: Int) -> Kept? {
  backlog.laid_over(try last_saved(number), @unsaved.get(number) else [], book.all)
}

// Returns the new job's number, or none if it couldn't be saved.
pub fn keep(form: Entry) -> Int? {
  // It never takes the place of a job, even a deleted one.
  claim before Storage.set_if_unchanged(_, _, was, _) { was is none }

  job = Kept { number: (numbers_used().max() else 0) + 1, form }
  if not Storage.set_if_unchanged(area, key_of(job.number), none, json.encode(job)) { return none }
  @jobs[job.number] = job
  job.number
}

pub fn change(number: Int, asked: Change) {
  claim before Storage.set(_, key, text) { key == key_of(number) and text is not none }

  // Nothing is saved to a closed job but what it allows.
  claim before Storage.set(_, _, _) {
    any newest(which) returned some(job) { which == number and changes.is_allowed(job, asked) }
  }

  (some(saved), some(job)) = (last_saved(number), newest(number)) else return read_all()
  if not changes.is_allowed(job, asked) { return read_all() }
  @unsaved.get_or_insert(number, []).push(Pending { change: asked, turn: saved.next_turn() })
  save(number)

  // Only now is it known whether the change has to wait. One that's saved at once must have no time
  // on it, so that it beats those that are waiting in other tabs even if the clock was set back.
  if edit @unsaved.get(number) is some(waiting) {
    waiting[waiting.size - 1].turn.waiting_since = Clock.now()
  }
}

pub fn try_again() {
  for number in @unsaved.keys() { save(number) }
}

fn save(number: Int) {
  job = newest(number) else return read_all()
  @jobs[number] = job
  if Storage.set(area, key_of(number), json.encode(job)) { _ = @unsaved.swap_remove(number) }
}

pub type Refusal = has_changed | not_saved

// Unlike a change, an addition is saved at once or not made at all. Returns the form that the job
// had.
pub fn add_call(number: Int, call: Entry, today: Date) -> Entry {
  claim before Storage.set(_, key, text) { key == key_of(number) and text is not none }
  claim before Storage.set(_, _, text) {
    any additions.added(_, _, _) returned some(grown) { text == json.encode(grown) }
  }

  claim keep never called
  claim succeeds == (Storage.set returned true)

  // Another tab may have changed the job since the addition was offered.
  read_all()
  was = @jobs.get(number) else fail Refusal.has_changed
  job = additions.added(was, call, today) else fail Refusal.has_changed
  if not Storage.set(area, key_of(number), json.encode(job)) { fail Refusal.not_saved }
  @jobs[number] = job
  _ = @unsaved.swap_remove(number)
  was.form
}

// Returns false if that couldn't be saved, and the job is still there.
pub fn delete(number: Int) -> Bool {
  claim before Storage.set(_, key, text) { key == key_of(number) and text is not none }

  is_gone = Storage.set(area, key_of(number), deleted)
  read_all()
  is_gone
}
