import ../county/book
import ../county/examples { Example }
import ./answering
import ./damage { Answer }
import ./fixtures { date }

fn ditch() -> Kept {
  Kept { number: 1, form: Example.town_line.entry(date("2027-03-01")) }
}

fn about_water(given: Answer) -> Change {
  :answer(answering.reply_to(ditch().form, :hazard(:water), given))
}

// Each tab in turn saves one change.
fn after_saving(in_order: [Pending]) -> Kept {
  var job = ditch()
  for pending in in_order { job = laid_over(job, [pending], book.all) }
  job
}

test "of two answers that have waited since the same instant, the graver stands" {
  turn = Turn { round: 1, waiting_since: Clock.now() }
  rising = [Answer.no, Answer.unsure, Answer.yes]
  (first, second) = (each(0..3), each(0..3))
  job = after_saving([first, second].map(at => Pending { change: about_water(rising[at]), turn }))
  expect job.form.answers().get(:hazard(:water)) == rising[max(first, second)]
}

test "a waiting answer that a later one has overtaken still reopens a job that was closed" {
  later = Pending { change: about_water(:no), turn: Turn { round: 2 } }
  closed = Kept { ..after_saving([later]), is_closed: true }
  overtaken = Pending {
    change: about_water(:yes),
    turn: Turn { round: 1, waiting_since: Clock.now() },
  }

  expect laid_over(closed, [overtaken], book.all) == Kept { ..closed, is_closed: false }
}
