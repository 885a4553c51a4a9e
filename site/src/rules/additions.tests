import ./fixtures { date }
import ./ground { Side }

const today = date("2027-03-01")

fn ditch(mileposts: (Str, Str), side: Side, offsets: (Str, Str)) -> Entry {
  Entry {
    from: mileposts.0,
    to: mileposts.1,
    side,
    first_offset: offsets.0,
    second_offset: offsets.1,
    date: today,
  }
}

fn joined(first: Entry, second: Entry) -> Entry? {
  added(Kept { number: 1, form: first }, second, today)?.form
}

// The model takes the outermost edges of the two calls.
fn expect_just_enough(first: Entry, second: Entry) {
  (some(one), some(other)) = (first.area(), second.area()) else panic("a call can't be read")
  edges = fixtures.area(
    min(one.along.from, other.along.from),
    max(one.along.to, other.along.to),
    min(one.across.from, other.across.from),
    max(one.across.to, other.across.to),
  )

  expect joined(first, second)?.area() == if one.overlaps(other) { some(edges) } else { none }
}

test "a job is stretched just enough along the road, with spots, swapped ends and the road's end" {
  mileposts: List<(Text, Text)> = [
    ("0", ""), ("0", "3.6"), ("2.34", "2.43"), ("2.45", "2.42"), ("2.43", ""), ("2.42", "2.420"),
    (" 2,429 ", "3.599"), ("3.6", ""), ("3.6", "3.599"),
  ]
  (one, other) = (mileposts[each(0..9)], mileposts[each(0..9)])
  expect_just_enough(
    ditch((one.0, one.1), :right, ("17", "27")),
    ditch((other.0, other.1), :right, ("20", "30")),
  )
}

test "a job is stretched just enough across the road, on either side or both" {
  offsets: List<(Text, Text)> = [
    ("0", "8"), ("8", "0"), ("4", "3"), ("2", "100"), ("3", "3"), ("100", "100"),
  ]
  sides = (each(Side.all), each(Side.all))
  for one in offsets {
    for other in offsets {
      expect_just_enough(
        ditch(("1", "2"), sides.0, (one.0, one.1)),
        ditch(("1.5", "3"), sides.1, (other.0, other.1)),
      )
    }
  }
}

test "a call can't be added to a closed job, or across roads, kinds or an unreadable form" {
  form = ditch(("1", "2"), :right, ("17", "27"))
  expect joined(form, form) == form
  expect added(Kept { number: 1, form, is_closed: true }, form, today) is none
  for odd in [
    Entry { ..form, road: :quarry },
    Entry { ..form, work: :pipe },
    Entry { ..form, to: "x" },
    Entry { ..form, date: none },
    Entry { ..form, date: date("2027-03-02") },
  ] {
    expect joined(form, odd) is none and joined(odd, form) is none
  }
}

fn answered(form: Entry, question: Question, given: Answer?) -> Entry {
  if given is some(answer) { fixtures.answered(form, question, answer) } else { form }
}

// How the second call lies against the first, which is at MP 1 to 2.
table Lie | from: Str | to: Str | is_first_whole: Bool | is_second_whole: Bool {
  same    | "1"       | "2"     | true                 | true
  inside  | "1.2"     | "1.8"   | true                 | false
  around  | "0.5"     | "2.5"   | false                | true
  astride | "1.5"     | "2.5"   | false                | false
}

test "no danger or doubt is lost, and otherwise the kept job's answer comes first where it holds" {
  lie = each(Lie.all)
  question = each(Question.hazard(:water), Question.hazard(:wires), Question.driveway(:okafor))
  choices: List<Answer?> = [none, some(:yes), some(:no), some(:unsure)]
  for first in choices {
    for second in choices {
      form = joined(
        answered(ditch(("1", "2"), :right, ("17", "27")), question, first),
        answered(ditch((lie.from, lie.to), :right, ("17", "27")), question, second),
      ) else panic("the call wasn't added")

      // A no holds only if its call took in all of the new ground.
      own = if first == Answer.no and not lie.is_first_whole { none } else { first }
      heard = if second == Answer.no and not lie.is_second_whole { none } else { second }
      expected = if question is :hazard(_) and [own, heard].has(Answer.yes) {
        some(Answer.yes)
      } else if question is :hazard(_) and [own, heard].has(Answer.unsure) {
        some(Answer.unsure)
      } else if own is none {
        heard
      } else {
        own
      }

      expect form.answers().get(question) == expected and form.replies.size <= 1
    }
  }
}
