// Which answers still hold once the form has changed. A danger belongs to the job. Any other answer
// is about the damage as it was described at the time, so that one site's "no" never clears
// another.
import ./damage { Answer, Question, Work }
import ./ground { Area }
import ./roads { Road }

// An area is none, here and below, if the mileposts or the distances couldn't be read.
pub data Reply { question: Question, answer: Answer, road: Road, work: Work, area: Area? }

pub fn Reply.is_warning(self) -> Bool { @question is :hazard(_) and @answer != :no }

pub spec fn Reply.holds_for(self, road: Road, work: Work, area: Area?) -> Bool {
  if @question is :hazard(_) and @answer != :no { return true }
  if @road != road or @work != work { return false }

  // What was said of no place never comes to be about one.
  (some(asked_about), some(now)) = (@area, area) else return @area == area

  // A no has to have been said of all of this damage.
  if @answer == :no { return asked_about.contains(now) }

  // Any part that's cut off could be the one that touched the driveway.
  now.contains(asked_about)
}

// `note` keeps one reply to each question, but a saved job could have more. The latest counts.
pub spec fn answer_for(
  replies: [Reply],
  question: Question,
  road: Road,
  work: Work,
  area: Area?,
) -> Answer? {
  latest = replies.last() else return none
  if latest.question == question and latest.holds_for(road, work, area) { return latest.answer }
  answer_for(replies[..replies.size - 1], question, road, work, area)
}

pub spec fn has_one_for_each_question(replies: [Reply]) -> Bool {
  every one in replies {
    every other in replies { one.question != other.question or one == other }
  }
}

pub fn note(edit replies: List<Reply>, given: Reply) {
  // The answer takes effect at once.
  claim answer_for(replies, given.question, given.road, given.work, given.area) == given.answer

  // It's the only one to its question.
  claim every reply in replies { reply.question != given.question or reply == given }
  claim if has_one_for_each_question(old replies) { has_one_for_each_question(replies) }

  // No other question gains or loses an answer.
  claim every reply: Reply {
    if reply.question != given.question { replies.has(reply) == (old replies).has(reply) }
  }

  replies.retain(reply => reply.question != given.question)
  replies.push(given)
}

pub fn still_holding(
  replies: [Reply],
  road: Road,
  work: Work,
  area: Area?,
) -> Map<Question, Answer> {
  claim every question: Question {
    result.get(question) == answer_for(replies, question, road, work, area)
  }

  // Each answer is one that was given.
  claim every question, answer in result {
    any reply in replies { (reply.question, reply.answer) == (question, answer) }
  }

  // No yes is made up, and a driveway's never strays to another site, where it could hand a
  // neighbor the job.
  claim every question, answer in result {
    if answer == :yes {
      any reply in replies {
        reply.question == question
          and reply.answer == :yes
          and (question is :hazard(_)
            or (reply.road == road and reply.work == work and takes_in(area, reply.area)))
      }
    }
  }

  // No danger is ever lost, nor any yes while all of its ground is still damaged, unless another
  // reply contradicts it.
  claim every reply in replies {
    if reply.answer == :yes
        and (reply.question is :hazard(_)
          or (reply.road == road and reply.work == work and takes_in(area, reply.area)))
        and every other in replies { other.question != reply.question or other.answer == :yes } {
      result.get(reply.question) == Answer.yes
    }
  }

  // A no stands only if it was said of all of this ground.
  claim every question, answer in result {
    if answer == :no {
      any reply in replies {
        reply.question == question
          and reply.answer == :no
          and reply.road == road
          and reply.work == work
          and takes_in(reply.area, area)
      }
    }
  }

  var answers = Map<Question, Answer>()
  for reply in replies {
    is_same_road_and_work = reply.road == road and reply.work == work
    holds = match (reply.question, reply.answer) {
      (_, :no) => is_same_road_and_work and takes_in(reply.area, area)
      (:hazard(_), _) => true
      (:driveway(_), _) => is_same_road_and_work and takes_in(area, reply.area)
    }

    if holds { answers[reply.question] = reply.answer }
  }

  answers
}

fn takes_in(whole: Area?, part: Area?) -> Bool {
  if (whole, part) is (some(outer), some(inner)) { outer.contains(inner) } else { whole == part }
}

// With one reply to each question, none can hide another.
pub proof fn only_reply_counts(
  replies: [Reply],
  reply: Reply,
  road: Road,
  work: Work,
  area: Area?,
) {
  require has_one_for_each_question(replies)
  claim if replies.has(reply) and reply.holds_for(road, work, area) {
    answer_for(replies, reply.question, road, work, area) == reply.answer
  }

  if not replies.is_empty() {
    only_reply_counts(replies[..replies.size - 1], reply, road, work, area)
  }
}
