import ../county/book
import ../county/examples { Example }
import ./damage { Question }
import ./fixtures { date }
import ./ground { Span }

// Each of these changes one field of the ditch, or answers one question.
fn edited(form: Entry, which: Int) -> Entry {
  var changed = form
  match which {
    0 => changed.work = :pipe
    1 => changed.road = :quarry
    2 => changed.from = "2"
    3 => changed.to = "2.1"
    4 => changed.side = :left
    5 => changed.first_offset = "3"
    6 => changed.second_offset = "40"
    7 => changed.date = none
    else => changed = fixtures.answered(form, :hazard(:water), :yes)
  }

  changed
}

test "two edits of the same old form both take effect" {
  (first, second) = (each(0..9), each(0..8))
  seen = Example.town_line.entry(date("2027-03-01"))
  for order in [[first, second], [second, first]] {
    var job = Kept { number: 1, form: seen }
    for which in order {
      form = edited(seen, which)
      change: Change = if form.replies is [reply] { :answer(reply) } else { :fill_in(seen, form) }
      apply(edit job, change, book.all)
    }

    expect job.form == edited(edited(seen, first), second)
  }
}

test "a mark that two tabs both make, or both take back, is made or taken back once" {
  day = date("2027-03-01")
  earlier = Telling { day, words: "Come.", road: :quarry, along: Span { from: 0, to: 1 } }
  later = Telling { ..earlier, words: "Come now." }
  var job = Kept { number: 1, form: Entry { date: day } }
  for mark in [earlier, later, later] { apply(edit job, :mark_told(:town, mark), book.all) }
  for _ in 0..2 { apply(edit job, :take_back_told(:town, later), book.all) }
  expect job.last_told(:town) == earlier
}

test "a closed job allows only reopening, and a danger or a doubt" {
  form = Example.town_line.entry(date("2027-03-01"))
  closed = Kept { number: 1, form, is_closed: true }
  (water, driveway) = (Question.hazard(:water), Question.driveway(:okafor))
  allowed: List<Change> = [
    :reopen,
    :answer(answering.reply_to(form, water, :yes)),
    :answer(answering.reply_to(form, water, :unsure)),
  ]
  refused: List<Change> = [
    :answer(answering.reply_to(form, water, :no)),
    :answer(answering.reply_to(form, driveway, :yes)),
    :fill_in(form, edited(form, 0)),
    :take_back_secured,
    :close(date("2027-03-01")),
  ]
  expect (allowed + refused).filter(change => is_allowed(closed, change)) == allowed
}
