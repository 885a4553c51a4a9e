// The changes to a kept job that can wait to be saved, and what closing it protects it from. A
// change is made to the job as it was last saved, which may be newer than the one on the screen.
// Adding a call (additions.stet) and deleting (shelf.stet) never wait, so they aren't here.
import time { Date }
import ./answering
import ./entry { Entry }
import ./kept { Kept, Telling }
import ./parties { Party }
import ./parts { Part }
import ./records { Record }
import ./replies { Reply }
import ./roster
import ./securing { Secured }
import ./turns { Turn }

pub type Change =
  | fill_in(before: Entry, after: Entry)
  | answer(Reply)
  | undo_addition(before: Entry, after: Entry, form_turns: Map<Part, Turn>)
  | mark_secured(Secured)
  | take_back_secured
  | mark_told(Party, Telling)
  | take_back_told(Party, Telling)
  | close(today: Date)
  | reopen

// Closing protects a job from the changes that are asked for afterward. This is asked just once, at
// that moment. A change that was allowed stays so, even if another tab closes the job while it
// waits to be saved, and `apply` then reopens the job.
pub fn is_allowed(job: Kept, change: Change) -> Bool {
  // A closed job can only be reopened. A tab that's behind may still show it as open, though, and a
  // danger or a doubt that's reported there mustn't be lost.
  claim result
    == (not job.is_closed
      or change == :reopen
      or (change is :answer(reply) and reply.question is :hazard(_) and reply.answer != :no))

  not job.is_closed or change == :reopen or (change is :answer(reply) and reply.is_warning())
}

// Makes a change that was allowed.
pub fn apply(edit job: Kept, change: Change, records: [Record]) {
  claim job.number == old job.number

  // Only a waiting job can be closed, and every other change leaves the job open.
  claim job.is_closed
    == (change is :close(today)
      and (old job.is_closed or roster.row(old job, records, today).group == :waiting))

  // Closing and reopening change nothing else. So a job that stays closed is just as it was.
  claim if change is :close(_) | :reopen {
    identical(job, Kept { ..old job, is_closed: job.is_closed })
  }

  // No edit erases a mark, and no mark changes the form or another mark.
  claim change is :fill_in(_, _) | :answer(_) | :undo_addition(_, _, _) or job.form == old job.form
  claim change is :mark_secured(_) | :take_back_secured or job.secured == old job.secured
  claim every party: Party {
    (change is :mark_told(marked, _) and marked == party)
      or (change is :take_back_told(unmarked, _) and unmarked == party)
      or job.told.get(party) == (old job.told).get(party)
  }

  // An answer stays until its own question is answered, or an addition is undone.
  claim every reply in old job.form.replies {
    job.form.replies.has(reply)
      or (change is :answer(given) and given.question == reply.question)
      or change is :undo_addition(_, _, _)
  }

  // Each change takes effect.
  claim match change {
    :fill_in(before, after) => old job.form != before
      or job.form == Entry { ..after, replies: before.replies }
    :answer(reply) => job.form.replies.has(reply)
      and job.form == Entry { ..old job.form, replies: job.form.replies }
    :undo_addition(before, after, form_turns) => job.form
      == if old job.form == after and (old job).form_turns() == form_turns {
        before
      } else {
        old job.form
      }
    :mark_secured(mark) => job.secured == mark
    :take_back_secured => job.secured is none
    :mark_told(party, mark) => job.last_mark(party)?.words == mark.words
    else => true
  }

  job.is_closed =
    change is :close(today) and (job.is_closed or roster.row(job, records, today).group == :waiting)
  match change {
    :fill_in(_, _) | :answer(_) => job.form = form_after(job.form, change)
    // Merging would let an old answer replace a danger that another tab has reported since.
    :undo_addition(before, after, form_turns) => if job.form == after
        and job.form_turns() == form_turns {
      job.form = before
    }
    :mark_secured(mark) => job.secured = mark
    :take_back_secured => job.secured = none
    :mark_told(party, mark) => if job.last_mark(party)?.words != mark.words {
      job.told.get_or_insert(party, []).push(mark)
    }
    :take_back_told(party, mark) => if job.last_mark(party) == mark {
      _ = job.told.get_or_insert(party, []).pop()
    }
    :close(_) | :reopen => {}
  }
}

// What filling in fields or answering a question does to a form, whether or not its job is kept.
pub fn form_after(form: Entry, change: Change) -> Entry {
  match change {
    // Just what was edited is taken over, so that a tab that's behind undoes nothing of another's.
    :fill_in(before, after) => parts.copied(parts.edited(before, after), after, form)
    :answer(reply) => answering.with_reply(form, reply)
    else => form
  }
}
