// Stands in for another tab, by writing a kept job straight to the storage. A real one can't be
// kept from being heard. Jobs are given as they're stored, as `driving.stored_job` returns them.
import json
import test_tabs { BrowserTab }
import ./rules/entry { Entry }
import ./rules/kept { Kept }

// `tab` hears of this save at once.
pub fn saves(tab: BrowserTab, number: Int, job: Str) { tab.store(:unsent, "kept/{number}", job) }

// `tab` misses this save, as a frozen one would, and goes on showing the job as it was.
pub fn saves_unheard(tab: BrowserTab, number: Int, job: Str) {
  tab.store(:unsent, "kept/{number}", job, is_heard: false)
}

// This is stored in place of a job that has been deleted.
pub const deleted = "deleted"

pub fn closed(job: Str) -> Text {
  json.encode(Kept { ..json.decode<Kept>(job), is_closed: true })
}

pub fn renumbered(job: Str, number: Int) -> Text {
  json.encode(Kept { ..json.decode<Kept>(job), number })
}

pub fn edited(job: Str, change: fn(Entry) -> Entry) -> Text {
  was = json.decode<Kept>(job)
  json.encode(Kept { ..was, form: change(was.form) })
}

// Every No becomes a Yes, so a site that was called safe is a danger.
pub fn made_dangerous(job: Str) -> Text {
  var changed = json.decode<Kept>(job)
  for edit reply in changed.form.replies {
    if reply.answer == :no { reply.answer = :yes }
  }

  json.encode(changed)
}
