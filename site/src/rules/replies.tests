import ./fixtures { area, damage_at }

const water = Question.hazard(:water)
const driveway = Question.driveway(:okafor)

fn after_change(
  answer: Answer,
  now: Area,
  road: Road = :mill_creek,
  work: Work = :ditch,
  about: Question = water,
) -> Answer? {
  var replies = List<Reply>()
  note(edit replies, damage_at(area(100, 200, 16, 24)), about, answer)
  still_holding(replies, road, work, now).get(about)
}

test "a no holds when the damage shrinks, but not when it grows" {
  expect after_change(:no, area(100, 150, 16, 24)) == Answer.no
  expect after_change(:no, area(100, 201, 16, 24)) is none
  expect after_change(:no, area(100, 200, 15, 24)) is none
}

test "a yes about a driveway holds when the damage grows, but not when it shrinks" {
  expect after_change(:yes, area(99, 300, 16, 25), about: driveway) == Answer.yes
  expect after_change(:yes, area(100, 199, 16, 24), about: driveway) is none
  expect after_change(:yes, area(100, 200, 17, 30), about: driveway) is none
}

test "a yes about a hazard holds until the damage has moved away" {
  expect after_change(:yes, area(199, 300, 16, 24)) == Answer.yes
  expect after_change(:yes, area(200, 300, 16, 24)) == Answer.yes
  expect after_change(:yes, area(201, 300, 16, 24)) is none
}

test "nothing carries over to another road" (answer: Answer, question: Question) {
  expect after_change(answer, area(100, 200, 16, 24), road: :quarry, about: question) is none
}

test "only a danger, or a doubt about one, carries over to another kind of damage" {
  same = area(100, 200, 16, 24)
  expect after_change(:yes, same, work: :pipe) == Answer.yes
  expect after_change(:unsure, same, work: :pipe) == Answer.unsure
  expect after_change(:no, same, work: :pipe) is none
  for answer in Answer.all {
    expect after_change(answer, same, work: :pipe, about: driveway) is none
  }
}

test "a new answer replaces the old one, and leaves the other questions alone" {
  (whole, part) = (area(100, 200, 16, 24), area(100, 150, 16, 24))
  var replies = List<Reply>()
  note(edit replies, damage_at(whole), water, :yes)
  note(edit replies, damage_at(whole), :hazard(:undercut), :yes)
  note(edit replies, damage_at(part), water, :no)
  expect still_holding(replies, :mill_creek, :ditch, part).get(water) == Answer.no
  expect still_holding(replies, :mill_creek, :ditch, whole).keys() == [:hazard(:undercut)]
}
