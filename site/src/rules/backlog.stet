// A tab's unsaved changes, laid over the job as it was last saved. Other tabs may have saved later
// changes meanwhile, and those stay.
import ./changes { Change }
import ./kept { Kept }
import ./parts { Part }
import ./records { Record }
import ./replies { Reply }
import ./turns { Turn }

pub data Made { change: Change, turn: Turn }

pub fn laid_over(saved: Kept, backlog: [Made], records: [Record]) -> Kept {
  // A yes that's waiting shows, whatever other tabs have done but answer that question later.
  claim every at, made in backlog {
    if made.change is :answer(reply) and is_last_yes(reply, made.turn, backlog[at + 1..], saved) {
      result.form.replies.has(reply)
    }
  }

  // A yes that was saved goes only for a later answer, or for the Undo of an addition.
  claim every reply in saved.form.replies {
    if reply.answer == :yes and every made in backlog { not may_replace(made, reply, saved) } {
      shows_yes(result, reply)
    }
  }

  // No waiting change to the form or the marks is left in a job that another tab closed.
  claim if result.is_closed {
    every at, made in backlog {
      made.change is :close(_) | :reopen
        or any later in backlog[at + 1..] { later.change is :close(_) }
    }
  }

  var job = saved
  for made in backlog {
    // A change that later ones have overtaken still leaves the job open, as any other would.
    change = what_is_left(made, saved) else Change.reopen
    changes.apply(edit job, change, records)
    for part in parts_set_by(change) { job.turns[part] = made.turn }
  }

  job
}

spec fn is_last_yes(reply: Reply, turn: Turn, later: [Made], saved: Kept) -> Bool {
  reply.answer == :yes
    and not saved.was_set_after(:answer(reply.question), turn)
    and every made in later {
      match made.change {
        :answer(other) => other.question != reply.question
        else => made.change is not :undo_addition(_, _, _)
      }
    }
}

spec fn may_replace(made: Made, yes: Reply, saved: Kept) -> Bool {
  match made.change {
    :answer(other) => other.question == yes.question
      and other.answer != :yes
      and (if saved.turns.get(:answer(yes.question)) is some(given) { made.turn.is_after(given) })
      and not saved.was_set_after(:added_warning(yes.question), made.turn)
    else => made.change is :undo_addition(_, _, _)
  }
}

spec fn shows_yes(job: Kept, yes: Reply) -> Bool {
  any reply in job.form.replies { reply.question == yes.question and reply.answer == :yes }
}

fn what_is_left(made: Made, saved: Kept) -> Change? {
  match made.change {
    :fill_in(before, after) => {
      left = parts.edited(before, after).filter(field => not saved.was_set_after(field, made.turn))
      Change.fill_in(before, parts.copied(left, after, before))
    }
    :answer(reply) if gives_way(reply, made.turn, saved) => none
    :mark_secured(_) | :take_back_secured if saved.was_set_after(:secured, made.turn) => none
    :mark_told(party, _) | :take_back_told(party, _)
      if saved.was_set_after(:told(party), made.turn) => none
    else => made.change
  }
}

fn gives_way(reply: Reply, turn: Turn, saved: Kept) -> Bool {
  question = reply.question
  if saved.was_set_after(:answer(question), turn) { return true }

  // Where neither is known to be the later, the graver answer stands. A call that has been added
  // since could have been answered at any time.
  (saved.turns.get(:answer(question)) == turn
      or saved.was_set_after(:added_warning(question), turn))
    and saved.form.replies.any(
      other => other.question == question and other.answer.is_graver_than(reply.answer)
    )
}

fn parts_set_by(change: Change) -> List<Part> {
  match change {
    :fill_in(before, after) => parts.edited(before, after)
    :answer(reply) => [:answer(reply.question)]
    :mark_secured(_) | :take_back_secured => [:secured]
    :mark_told(party, _) => [:told(party)]
    else => []
  }
}
