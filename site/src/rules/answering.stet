// Recording the foreman's answer to a question in the form.
import ./damage { Answer, Question }
import ./entry { Entry }
import ./replies { Reply }

// The reply that a press on `given` stands for.
pub fn reply_to(form: Entry, question: Question, given: Answer) -> Reply {
  claim (result.question, result.answer) == (question, given)

  // An answer that's pressed again keeps its ground. A new one is about this damage alone.
  claim if form.answers().get(question) == given {
    form.replies.has(result)
  } else {
    (result.road, result.work, result.area) == (form.road, form.work, form.area())
  }

  if form.answers().get(question) == given
      and form.replies.last_where(reply => (reply.question, reply.answer) == (question, given))
        is some(earlier) {
    return earlier
  }

  Reply { question, answer: given, road: form.road, work: form.work, area: form.area() }
}

pub fn with_reply(form: Entry, given: Reply) -> Entry {
  claim result == Entry { ..form, replies: result.replies }

  // The answer takes effect at once.
  claim if given.holds_for(form.road, form.work, form.area()) {
    result.answers().get(given.question) == given.answer
  }

  // It replaces the last one to its question, and no other question gains or loses an answer.
  claim every reply: Reply {
    result.replies.has(reply)
      == if reply.question == given.question { reply == given } else { form.replies.has(reply) }
  }

  var answered = copy form
  if form.replies.filter(reply => reply.question == given.question) != [given] {
    replies.note(edit answered.replies, given)
  }

  answered
}

// From the press to the form: a new answer is the one that shows.
pub proof fn new_answer_takes_effect(form: Entry, question: Question, given: Answer) {
  require form.answers().get(question) != given
  claim with_reply(form, reply_to(form, question, given)).answers().get(question) == given
}
