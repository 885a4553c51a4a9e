// Adding a second call to the kept job that it belongs to.
import time { Date }
import ./damage { Answer, Question }
import ./entry { Entry }
import ./kept { Kept }
import ./replies
import ./twins

pub fn can_add(job: Kept, call: Entry, today: Date) -> Bool {
  not job.is_closed
    and job.form.work == call.work
    and job.form.read(today) is :ready(_)
    and call.read(today) is :ready(_)
    and twins.share_ground(job.form, call)
}

// Returns the job with the call added, or none if it can't be.
pub fn added(job: Kept, call: Entry, today: Date) -> Kept? {
  if not can_add(job, call, today) { return none }
  Kept { ..job, form: with_answers_of(call, try job.form.stretched_over(call)) }
}

// The unkept job is about to go, and a danger that it reported mustn't go with it.
fn with_answers_of(call: Entry, stretched: Entry) -> Entry {
  own = stretched.answers()
  heard = Entry { ..stretched, replies: call.replies }.answers()
  var form = stretched
  for reply in call.replies {
    if heard.get(reply.question) == reply.answer
        and replaces(reply.question, reply.answer, own.get(reply.question)) {
      replies.note(edit form.replies, reply)
    }
  }

  form
}

// Whether the second call's answer takes the place of the kept job's. Both hold for the new ground.
table replaces(question: Question, second: Answer, own: Answer?) -> Bool {
  _          | _       | none                       => true
  :hazard(_) | :yes    | some(:no) or some(:unsure) => true
  :hazard(_) | :unsure | some(:no)                  => true
  _          | _       | _                          => false
}
