// Everything that can be done to a kept job. A change is made to the job as it was last saved,
// which may be newer than the one that was on the screen.
import time { Date }
import ./answering
import ./entry { Entry }
import ./kept { Kept, Telling }
import ./parties { Party }
import ./parts { Part }
import ./records { Record }
import ./replies { Reply }
import ./roster
import ./securing { Secured }
import ./turns { Turn }

pub type Change =
  | fill_in(before: Entry, after: Entry)
  | answer(Reply)
  | undo_addition(before: Entry, after: Entry, form_turns: Map<Part, Turn>)
  | mark_secured(Secured)
  | take_back_secured
  | mark_told(Party, Telling)
  | take_back_told(Party, Telling)
  | close(today: Date)
  | reopen

pub fn apply(edit job: Kept, change: Change, records: [Record]) {
  claim job.number == old job.number

  // A closed job can only be reopened, and only a waiting one can be closed.
  claim if old job.is_closed {
    identical(job, Kept { ..old job, is_closed: change != :reopen })
  }

  claim if not old job.is_closed {
    job.is_closed
      == (change is :close(today) and roster.row(old job, records, today).group == :waiting)
  }

  // No edit erases a mark, and no mark changes the form or another mark.
  claim change is :fill_in(_, _) | :answer(_) | :undo_addition(_, _, _) or job.form == old job.form
  claim change is :mark_secured(_) | :take_back_secured or job.secured == old job.secured
  claim every party: Party {
    (change is :mark_told(marked, _) and marked == party)
      or (change is :take_back_told(unmarked, _) and unmarked == party)
      or job.told.get(party) == (old job.told).get(party)
  }

  // An answer stays until its own question is answered, or an addition is undone.
  claim every reply in old job.form.replies {
    job.form.replies.has(reply)
      or (change is :answer(given) and given.question == reply.question)
      or change is :undo_addition(_, _, _)
  }

  // On an open job, each change takes effect.
  claim if not old job.is_closed {
    match change {
      :fill_in(before, after) => old job.form != before
        or job.form == Entry { ..after, replies: before.replies }
      :answer(reply) => job.form.replies.has(reply)
        and job.form == Entry { ..old job.form, replies: job.form.replies }
      :undo_addition(before, after, form_turns) => job.form
        == if old job.form == after and (old job).form_turns() == form_turns {
          before
        } else {
          old job.form
        }
      :mark_secured(mark) => job.secured == mark
      :take_back_secured => job.secured is none
      :mark_told(party, mark) => job.last_mark(party)?.words == mark.words
      else => true
    }
  }

  if job.is_closed and change != :reopen { return }
  match change {
    :fill_in(_, _) | :answer(_) => job.form = form_after(job.form, change)
    // Merging would let an old answer replace a danger that another tab has reported since.
    :undo_addition(before, after, form_turns) => if job.form == after
        and job.form_turns() == form_turns {
      job.form = before
    }
    :mark_secured(mark) => job.secured = mark
    :take_back_secured => job.secured = none
    :mark_told(party, mark) => if job.last_mark(party)?.words != mark.words {
      job.told.get_or_insert(party, []).push(mark)
    }
    :take_back_told(party, mark) => if job.last_mark(party) == mark {
      _ = job.told.get_or_insert(party, []).pop()
    }
    :close(today) => job.is_closed = roster.row(job, records, today).group == :waiting
    :reopen => job.is_closed = false
  }
}

// What filling in fields or answering a question does to a form, whether or not its job is kept.
pub fn form_after(form: Entry, change: Change) -> Entry {
  match change {
    // Just what was edited is taken over, so that a tab that's behind undoes nothing of another's.
    :fill_in(before, after) => parts.copied(parts.edited(before, after), after, form)
    :answer(reply) => answering.with_reply(form, reply)
    else => form
  }
}
