// Which questions are worth asking about some damage.
import ./damage { Answer, Damage, Hazard, Question }
import ./ground { Foot }
import ./records { Record }
import ./safety

pub fn questions(records: [Record], damage: Damage) -> List<Question> {
  claim never panics
  claim terminates

  // If any foot is waiting for an answer, its question is asked.
  claim every record in records {
    every foot: Foot {
      if damage.area.has(foot)
          and record.covers(foot)
          and record.standing(damage) == :awaits_answer {
        record.only_if is some(question) and result.has(question)
      }
    }
  }

  claim every hazard in safety.hazards_to_check(damage) { result.has(:hazard(hazard)) }

  // Nothing else is asked but what a record there depends on, and nothing is asked twice.
  claim every question in result {
    (question is :hazard(hazard) and safety.hazards_to_check(damage).has(hazard))
      or any record in records {
        record.only_if == question
          and record.reaches(damage)
          and record.work.has(damage.work)
          and record.term.has(damage.date)
      }
  }

  claim every later in 0..result.size {
    every earlier in 0..later { result[earlier] != result[later] }
  }

  var asked = safety.hazards_to_check(damage).map(hazard => Question.hazard(hazard))
  for record in records {
    question = record.only_if else continue
    is_in_force = record.standing(damage) is :applies | :awaits_answer | :not_touched
    if is_in_force and record.reaches(damage) and not asked.has(question) { asked.push(question) }
  }

  asked
}

// While the form can't be read, a hazard whose answer holds is still asked about.
pub fn questions_so_far(answers: Map<Question, Answer>) -> List<Question> {
  claim never panics
  claim terminates
  claim every hazard: Hazard { result.has(:hazard(hazard)) == answers.has(:hazard(hazard)) }

  Hazard.all.map(hazard => Question.hazard(hazard)).filter(question => answers.has(question))
}
