import ./fixtures { area }

const water = Question.hazard(:water)
const driveway = Question.driveway(:okafor)

fn said_of(ditch: Area?, question: Question, answer: Answer) -> Reply {
  Reply { question, answer, road: :mill_creek, work: :ditch, area: ditch }
}

fn after_change(
  answer: Answer,
  now: Area?,
  road: Road = :mill_creek,
  work: Work = :ditch,
  about: Question = water,
) -> Answer? {
  var replies = List<Reply>()
  note(edit replies, said_of(area(100, 200, 16, 24), about, answer))
  still_holding(replies, road, work, now).get(about)
}

test "a no holds when the damage shrinks, but not when it grows" {
  expect after_change(:no, area(100, 150, 16, 24)) == Answer.no
  expect after_change(:no, area(100, 201, 16, 24)) is none
  expect after_change(:no, area(100, 200, 15, 24)) is none
}

test "a yes about a driveway holds when the damage grows, but not when it shrinks" {
  expect after_change(:yes, area(99, 300, 16, 25), about: driveway) == Answer.yes
  expect after_change(:yes, area(100, 199, 16, 24), about: driveway) is none
  expect after_change(:yes, area(100, 200, 17, 30), about: driveway) is none
}

test "a danger, or a doubt about one, holds anywhere" (now: Area?, road: Road, work: Work) {
  for answer in [Answer.yes, Answer.unsure] {
    expect after_change(answer, now, road: road, work: work) == answer
  }
}

test "only a danger, or a doubt about one, carries over to another road" (
  answer: Answer,
  question: Question,
) {
  carried = after_change(answer, area(100, 200, 16, 24), road: :quarry, about: question)
  expect (carried is none) == (answer == :no or question is :driveway(_))
}

test "a no that was said of no place clears none" (now: Area) {
  replies = [said_of(none, water, :no)]
  expect still_holding(replies, :mill_creek, :ditch, none).get(water) == Answer.no
  expect still_holding(replies, :mill_creek, :ditch, now).is_empty()
}

test "only a danger, or a doubt about one, carries over to another kind of damage" {
  same = area(100, 200, 16, 24)
  expect after_change(:yes, same, work: :pipe) == Answer.yes
  expect after_change(:unsure, same, work: :pipe) == Answer.unsure
  expect after_change(:no, same, work: :pipe) is none
  for answer in Answer.all {
    expect after_change(answer, same, work: :pipe, about: driveway) is none
  }
}

test "a new answer replaces the old one, and leaves the other questions alone" {
  (whole, part) = (area(100, 200, 16, 24), area(100, 150, 16, 24))
  var replies = List<Reply>()
  note(edit replies, said_of(whole, water, :yes))
  note(edit replies, said_of(whole, :hazard(:undercut), :yes))
  note(edit replies, said_of(part, water, :no))
  expect still_holding(replies, :mill_creek, :ditch, part).get(water) == Answer.no
  expect still_holding(replies, :mill_creek, :ditch, whole).keys() == [:hazard(:undercut)]
}
