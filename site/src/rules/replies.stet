// An answer is about the damage as it was described at the time. This decides which answers still
// hold once the description has changed, so that one site's "no" never clears another.
import ./damage { Answer, Damage, Question, Work }
import ./ground { Area }
import ./roads { Road }

pub data Reply { question: Question, answer: Answer, road: Road, work: Work, area: Area }

pub fn note(edit replies: List<Reply>, damage: Damage, question: Question, answer: Answer) {
  replies.retain(reply => reply.question != question)
  replies.push(Reply { question, answer, road: damage.road, work: damage.work, area: damage.area })
}

pub fn still_holding(
  replies: [Reply],
  road: Road,
  work: Work,
  area: Area,
) -> Map<Question, Answer> {
  // A no stands only if it was said of all of this ground.
  claim every question, answer in result {
    if answer == :no {
      any reply in replies {
        reply.question == question
          and reply.answer == :no
          and reply.road == road
          and reply.work == work
          and reply.area.contains(area)
      }
    }
  }

  var answers = Map<Question, Answer>()
  for reply in replies {
    is_same_site = if reply.answer == :no {
      reply.area.contains(area)
    } else {
      reply.area.overlaps(area)
    }

    if reply.road == road and reply.work == work and is_same_site {
      answers[reply.question] = reply.answer
    }
  }

  answers
}
