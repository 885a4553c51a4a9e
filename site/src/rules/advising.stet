// The safety advice for a form, whether or not it can be read.
import time { Date }
import ./damage { Answer, Hazard, Question }
import ./entry { Entry }
import ./ground { Foot }
import ./replies { Reply }
import ./safety { Advice }
import ./typed

// Every form gets advice, since a wire is just as live while a field has a mistake in it.
pub fn for_form(form: Entry, today: Date) -> Advice {
  // A panic would blank the advice.
  claim never panics
  claim terminates

  claim if form.read(today) is :ready(damage) {
    result == safety.advise(damage)
  } else {
    result is not :no_danger
  }

  // A hazard is named just when its answer is yes.
  claim every hazard: Hazard {
    result.names(hazard)
      == (replies.answer_for(form.replies, :hazard(hazard), form.road, form.work, form.area())
        == Answer.yes)
  }

  // None is made up.
  claim every hazard: Hazard {
    if result.names(hazard) {
      any reply in form.replies { reply.question == :hazard(hazard) and reply.answer == :yes }
    }
  }

  claim result.puts_wires_first()
  claim (result is :secure(true, _)) == typed.is_on_roadway(form)

  // Distances that reach a lane or a shoulder are enough, whatever the other fields hold.
  claim every foot: Foot {
    if typed.is_within_offsets(form, foot) and foot.offset() < form.road.shoulder {
      result is :secure(true, _)
    }
  }

  if form.read(today) is :ready(damage) { return safety.advise(damage) }
  safety.advise_so_far(form.reaches_roadway(), form.answers())
}

// Whatever the fields now hold, a danger that was reported is in the advice, and a doubt about one
// keeps the site from being called safe.
pub proof fn no_report_is_ignored(form: Entry, reply: Reply, hazard: Hazard, today: Date) {
  require form.replies.has(reply) and replies.has_one_for_each_question(form.replies)
  require reply.question == :hazard(hazard)
  claim if reply.answer == :yes { for_form(form, today).names(hazard) }
  claim if reply.answer == :unsure { for_form(form, today) is not :no_danger }

  replies.only_reply_counts(form.replies, reply, form.road, form.work, form.area())
}

// No change to the fields, even one that spoils them, adds a hazard to the advice or drops one.
pub proof fn fields_change_no_hazard(before: Entry, after: Entry, hazard: Hazard, today: Date) {
  require after.replies == before.replies and replies.has_one_for_each_question(before.replies)
  claim for_form(after, today).names(hazard) == for_form(before, today).names(hazard)

  yes = (Question.hazard(hazard), Answer.yes)
  if before.replies.first_where(reply => (reply.question, reply.answer) == yes) is some(report) {
    no_report_is_ignored(before, report, hazard, today)
    no_report_is_ignored(after, report, hazard, today)
  }
}
