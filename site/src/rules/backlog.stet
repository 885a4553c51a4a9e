// A tab's unsaved changes, laid over the job as it was last saved. Other tabs may have saved later
// changes meanwhile, and those stay.
import ./changes { Change }
import ./kept { Kept }
import ./parts { Part }
import ./records { Record }
import ./replies { Reply }
import ./turns { Turn }

// A change that hasn't been saved yet, and its place in the order of the job's changes.
pub data Pending { change: Change, turn: Turn }

pub fn laid_over(saved: Kept, backlog: [Pending], records: [Record]) -> Kept {
  // A yes that's waiting shows, whatever other tabs have done but answer that question later.
  claim every at, pending in backlog {
    if pending.change is :answer(reply)
        and is_last_yes(reply, pending.turn, backlog[at + 1..], saved) {
      result.form.replies.has(reply)
    }
  }

  // A yes that was saved goes only for a later answer, or for the Undo of an addition.
  claim every reply in saved.form.replies {
    if reply.answer == :yes
        and every pending in backlog { not may_replace(pending, reply, saved) } {
      shows_yes(result, reply)
    }
  }

  // No waiting change to the form or the marks is left in a job that another tab closed.
  claim if result.is_closed {
    every at, pending in backlog {
      pending.change is :close(_) | :reopen
        or any later in backlog[at + 1..] { later.change is :close(_) }
    }
  }

  var job = saved
  for pending in backlog {
    // A change that later ones have overtaken still leaves the job open, as any other would.
    change = what_is_left(pending, saved) else Change.reopen
    changes.apply(edit job, change, records)
    for part in parts_set_by(change) { job.turns[part] = pending.turn }
  }

  job
}

spec fn is_last_yes(reply: Reply, turn: Turn, later: [Pending], saved: Kept) -> Bool {
  reply.answer == :yes
    and not saved.was_set_after(:answer(reply.question), turn)
    and every pending in later {
      match pending.change {
        :answer(other) => other.question != reply.question
        else => pending.change is not :undo_addition(_, _, _)
      }
    }
}

spec fn may_replace(pending: Pending, yes: Reply, saved: Kept) -> Bool {
  match pending.change {
    :answer(other) => other.question == yes.question
      and other.answer != :yes
      and (if saved.turns.get(:answer(yes.question)) is some(given) {
        pending.turn.is_after(given)
      })
      and not saved.was_set_after(:added_warning(yes.question), pending.turn)
    else => pending.change is :undo_addition(_, _, _)
  }
}

spec fn shows_yes(job: Kept, yes: Reply) -> Bool {
  any reply in job.form.replies { reply.question == yes.question and reply.answer == :yes }
}

fn what_is_left(pending: Pending, saved: Kept) -> Change? {
  match pending.change {
    :fill_in(before, after) => {
      left =
        parts.edited(before, after).filter(field => not saved.was_set_after(field, pending.turn))
      Change.fill_in(before, parts.copied(left, after, before))
    }
    :answer(reply) if gives_way(reply, pending.turn, saved) => none
    :mark_secured(_) | :take_back_secured if saved.was_set_after(:secured, pending.turn) => none
    :mark_told(party, _) | :take_back_told(party, _)
      if saved.was_set_after(:told(party), pending.turn) => none
    else => pending.change
  }
}

fn gives_way(reply: Reply, turn: Turn, saved: Kept) -> Bool {
  question = reply.question
  if saved.was_set_after(:answer(question), turn) { return true }

  // Where neither is known to be the later, the graver answer stands. A call that has been added
  // since could have been answered at any time.
  (saved.turns.get(:answer(question)) == turn
      or saved.was_set_after(:added_warning(question), turn))
    and saved.form.replies.any(
      other => other.question == question and other.answer.is_graver_than(reply.answer)
    )
}

fn parts_set_by(change: Change) -> List<Part> {
  match change {
    :fill_in(before, after) => parts.edited(before, after)
    :answer(reply) => [:answer(reply.question)]
    :mark_secured(_) | :take_back_secured => [:secured]
    :mark_told(party, _) => [:told(party)]
    else => []
  }
}
