// An answer is about the damage as it was described at the time. This decides which answers still
// hold once the description has changed, so that one site's "no" never clears another.
import ./damage { Answer, Damage, Question, Work }
import ./ground { Area }
import ./roads { Road }

pub data Reply { question: Question, answer: Answer, road: Road, work: Work, area: Area }

pub spec fn Reply.holds_for(self, road: Road, work: Work, area: Area) -> Bool {
  if @road != road { return false }

  // A no has to have been said of all of this damage.
  if @answer == :no { return @work == work and @area.contains(area) }

  // A danger stays on its ground, whatever the damage there is called. The edges count too, since a
  // spot shares no foot with a stretch that ends there.
  if @question is :hazard(_) { return @area.meets(area) }

  // Any part that's cut off could be the one that touched the driveway.
  @work == work and area.contains(@area)
}

// `note` keeps one reply to each question, but a saved job could have more. The latest counts.
pub spec fn answer_for(
  replies: [Reply],
  question: Question,
  road: Road,
  work: Work,
  area: Area,
) -> Answer? {
  latest = replies.last() else return none
  if latest.question == question and latest.holds_for(road, work, area) { return latest.answer }
  answer_for(replies[..replies.size - 1], question, road, work, area)
}

pub spec fn has_one_for_each_question(replies: [Reply]) -> Bool {
  every one in replies {
    every other in replies { one.question != other.question or one == other }
  }
}

pub fn note(edit replies: List<Reply>, damage: Damage, question: Question, answer: Answer) {
  // The answer takes effect at once.
  claim answer_for(replies, question, damage.road, damage.work, damage.area) == answer

  // It's the only one to its question, and is about this damage alone.
  claim every reply in replies {
    if reply.question == question {
      (reply.answer, reply.road, reply.work, reply.area)
        == (answer, damage.road, damage.work, damage.area)
    }
  }

  claim if has_one_for_each_question(old replies) { has_one_for_each_question(replies) }

  // No other question gains or loses an answer.
  claim every reply: Reply {
    if reply.question != question { replies.has(reply) == (old replies).has(reply) }
  }

  replies.retain(reply => reply.question != question)
  replies.push(Reply { question, answer, road: damage.road, work: damage.work, area: damage.area })
}

pub fn still_holding(
  replies: [Reply],
  road: Road,
  work: Work,
  area: Area,
) -> Map<Question, Answer> {
  claim every question: Question {
    result.get(question) == answer_for(replies, question, road, work, area)
  }

  // No yes strays to another site, where it could hand a neighbor the job.
  claim every question, answer in result {
    if answer == :yes {
      any reply in replies {
        reply.question == question
          and reply.answer == :yes
          and reply.road == road
          and reply.area.meets(area)
          and (question is :hazard(_) or (reply.work == work and area.contains(reply.area)))
      }
    }
  }

  // No danger is lost while any of its ground is still damaged, nor any yes while all of it is,
  // unless another reply contradicts it.
  claim every reply in replies {
    if reply.answer == :yes
        and reply.road == road
        and (reply.question is :hazard(_) or (reply.work == work and area.contains(reply.area)))
        and reply.area.overlaps(area)
        and every other in replies { other.question != reply.question or other.answer == :yes } {
      result.get(reply.question) == Answer.yes
    }
  }

  // A no stands only if it was said of all of this ground.
  claim every question, answer in result {
    if answer == :no {
      any reply in replies {
        reply.question == question
          and reply.answer == :no
          and reply.road == road
          and reply.work == work
          and reply.area.contains(area)
      }
    }
  }

  var answers = Map<Question, Answer>()
  for reply in replies {
    is_same_site = match (reply.question, reply.answer) {
      (_, :no) => reply.work == work and reply.area.contains(area)
      (:hazard(_), _) => reply.area.meets(area)
      (:driveway(_), _) => reply.work == work and area.contains(reply.area)
    }

    if reply.road == road and is_same_site { answers[reply.question] = reply.answer }
  }

  answers
}

pub proof fn yes_holds_as_it_grows(
  replies: [Reply],
  question: Question,
  road: Road,
  work: Work,
  small: Area,
  large: Area,
) {
  require has_one_for_each_question(replies) and large.contains(small)
  claim if answer_for(replies, question, road, work, small) == Answer.yes {
    answer_for(replies, question, road, work, large) == Answer.yes
      and any reply in replies { reply.question == question and reply.answer == :yes }
  }

  if not replies.is_empty() {
    yes_holds_as_it_grows(replies[..replies.size - 1], question, road, work, small, large)
  }
}

// With one reply to each question, none can hide another.
pub proof fn only_reply_counts(replies: [Reply], reply: Reply, road: Road, work: Work, area: Area) {
  require has_one_for_each_question(replies)
  claim if replies.has(reply) and reply.holds_for(road, work, area) {
    answer_for(replies, reply.question, road, work, area) == reply.answer
  }

  if not replies.is_empty() {
    only_reply_counts(replies[..replies.size - 1], reply, road, work, area)
  }
}
