// Adding a second call to the kept job that it belongs to.
import time { Date }
import ./advising
import ./damage { Answer, Hazard, Question }
import ./entry { Entry }
import ./ground { Area, Foot }
import ./kept { Kept }
import ./parts { Part }
import ./placing
import ./replies { Reply, has_one_for_each_question }
import ./turns { Turn }

pub fn can_add(job: Kept, call: Entry, today: Date) -> Bool {
  claim result
    == (not job.is_closed
      and job.form.read(today) is :ready(first)
      and call.read(today) is :ready(second)
      and (first.road, first.work) == (second.road, second.work)
      and any foot: Foot { first.area.has(foot) and second.area.has(foot) })

  (:ready(first), :ready(second)) = (job.form.read(today), call.read(today)) else return false
  not job.is_closed
    and first.road == second.road
    and first.work == second.work
    and first.area.overlaps(second.area)
}

// Returns the job with the call added, or none if it can't be.
pub fn added(job: Kept, call: Entry, today: Date) -> Kept? {
  claim (result is not none) == can_add(job, call, today)

  // It keeps its number, its marks and its date.
  claim if result is some(grown) {
    identical(grown, Kept { ..job, form: grown.form, turns: grown.turns })
      and (grown.form.road, grown.form.work, grown.form.date)
        == (job.form.road, job.form.work, job.form.date)
  }

  // It covers every foot of both calls, and lies inside any other area that does.
  claim if result is some(grown) {
    job.form.area() is some(first)
      and call.area() is some(second)
      and grown.form.area() is some(whole)
      and every foot: Foot {
        if first.has(foot) or second.has(foot) { whole.has(foot) }
      }
      and every other: Area {
        if other.contains(first) and other.contains(second) { other.contains(whole) }
      }
  }

  // No answer is made up, and none is lost that matters.
  claim if result is some(grown) {
    every reply in grown.form.replies { job.form.replies.has(reply) or call.replies.has(reply) }
  }

  claim if result is some(grown)
      and has_one_for_each_question(job.form.replies)
      and has_one_for_each_question(call.replies) {
    keeps_answers(grown.form, job.form.replies, call.replies)
  }

  if not can_add(job, call, today) { return none }
  stretched = try placing.stretched_over(job.form, call)
  form = with_answers_of(call, stretched)
  Kept { ..job, form, turns: turns_after(job, form, call) }
}

// The addition is later than any change that's waiting in another tab.
fn turns_after(job: Kept, grown: Entry, call: Entry) -> Map<Part, Turn> {
  turn = job.next_turn()
  var stamped = copy job.turns
  for field in parts.edited(job.form, grown) { stamped[field] = turn }
  for reply in call.replies {
    if reply.is_warning() { stamped[:added_warning(reply.question)] = turn }
  }

  stamped
}

// From the foreman's "yes" on either call to the advice for the job that they become.
pub proof fn no_danger_is_dropped(
  job: Kept,
  call: Entry,
  reply: Reply,
  hazard: Hazard,
  today: Date,
) {
  require has_one_for_each_question(job.form.replies) and has_one_for_each_question(call.replies)
  require job.form.replies.has(reply) or call.replies.has(reply)
  require reply.question == :hazard(hazard)
  claim if added(job, call, today) is some(grown) {
    (reply.answer != :yes or advising.for_form(grown.form, today).names(hazard))
      and (reply.answer != :unsure or advising.for_form(grown.form, today) is not :no_danger)
  }

  grown = added(job, call, today) else return
  if grown.form.replies.first_where(now => now.question == reply.question) is some(report) {
    advising.no_report_is_ignored(grown.form, report, hazard, today)
  }
}

spec fn is_warning(reply: Reply) -> Bool { reply.question is :hazard(_) and reply.answer != :no }

// Either call's danger or doubt is still there, unless a doubt has become a yes. Any other answer
// of the kept job's stays while it holds, unless the second call warns of that very hazard.
spec fn keeps_answers(form: Entry, own: [Reply], heard: [Reply]) -> Bool {
  has_one_for_each_question(form.replies)
    and every reply: Reply {
      if (own.has(reply) or heard.has(reply)) and is_warning(reply) {
        any now in form.replies {
          now.question == reply.question and (now.answer == reply.answer or now.answer == :yes)
        }
      }
    }
    and every reply in own {
      if reply.holds_for(form.road, form.work, form.area()) {
        form.replies.has(reply)
          or any other in heard { other.question == reply.question and is_warning(other) }
      }
    }
}

// The unkept job is about to go, and a danger that it reported mustn't go with it.
fn with_answers_of(call: Entry, stretched: Entry) -> Entry {
  claim result == Entry { ..stretched, replies: result.replies }
  claim every reply in result.replies { stretched.replies.has(reply) or call.replies.has(reply) }
  claim if has_one_for_each_question(stretched.replies)
      and has_one_for_each_question(call.replies) {
    keeps_answers(result, stretched.replies, call.replies)
  }

  own = stretched.answers()
  heard = Entry { ..stretched, replies: call.replies }.answers()
  spec is_tidy =
    has_one_for_each_question(stretched.replies) and has_one_for_each_question(call.replies)
  spec (road, work, area) = (stretched.road, stretched.work, stretched.area())
  prove every reply in stretched.replies {
    if is_tidy and reply.holds_for(road, work, area) { own.get(reply.question) == reply.answer }
  } by {
    if is_tidy {
      replies.only_reply_counts(stretched.replies, reply, road, work, area)
    }
  }

  prove every reply in call.replies {
    if is_tidy and is_warning(reply) { heard.get(reply.question) == reply.answer }
  } by {
    if is_tidy {
      replies.only_reply_counts(call.replies, reply, road, work, area)
    }
  }

  var answered = copy stretched.replies
  for at, reply in call.replies {
    invariant if is_tidy { has_one_for_each_question(answered) }
    invariant every now in answered { stretched.replies.has(now) or call.replies.has(now) }
    invariant every earlier in call.replies[..at] {
      if is_tidy
          and is_warning(earlier)
          and replaces(earlier.question, earlier.answer, own.get(earlier.question)) {
        answered.has(earlier)
      }
    }

    invariant every first in stretched.replies {
      answered.has(first)
        or any other in call.replies {
          other.question == first.question
            and answered.has(other)
            and replaces(other.question, other.answer, own.get(other.question))
        }
        or not is_tidy
    }

    if heard.get(reply.question) == reply.answer
        and replaces(reply.question, reply.answer, own.get(reply.question)) {
      replies.note(edit answered, reply)
    }
  }

  Entry { ..stretched, replies: answered }
}

// Whether the second call's answer takes the place of the kept job's. Both hold for the new ground.
fn replaces(question: Question, second: Answer, own: Answer?) -> Bool {
  first = own else return true
  question is :hazard(_) and second.is_graver_than(first)
}
