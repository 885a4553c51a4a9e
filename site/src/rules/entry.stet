// The form as the foreman has filled it in, and how that's read as damage.
import json { Json }
import time { Date }
import ./damage { Answer, Damage, Question, Work }
import ./ground { Area, Foot, Side, Span, span_between }
import ./mileposts { Milepost }
import ./parties { Party }
import ./replies { Reply }
import ./roads { Road, max_offset }
import ./typed

// On one side, `first_offset` and `second_offset` are the near and far edges. On both, they're how
// far the damage reaches to the left and to the right.
pub data Entry {
  work: Work = :ditch,
  road: Road = :mill_creek,
  from: Text = "",
  to: Text = "",
  side: Side = :right,
  first_offset: Text = "",
  second_offset: Text = "",
  date: Date?,
  replies: List<Reply> = [],
}

pub Entry is Json

pub type Field = from | to | first_offset | second_offset | date

pub data Problem { field: Field, correction: Text }

pub type Reading = ready(Damage) | unfinished(Problem)

pub fn Entry.read(self, today: Date) -> Reading {
  claim never panics
  claim terminates

  // A form is accepted just when nothing is wrong with it, and a refusal blames a field that is.
  claim (result is :ready(_)) == every field: Field { not typed.is_at_fault(self, field, today) }
  claim if result is :unfinished(fault) { typed.is_at_fault(self, fault.field, today) }

  // No damage was found on a day that hasn't come.
  claim if result is :ready(damage) { damage.date <= today }

  // The damage is the ground that was typed, foot for foot.
  claim if result is :ready(damage) {
    every foot: Foot {
      damage.area.has(foot)
        == (typed.is_within_mileposts(self, foot) and typed.is_within_offsets(self, foot))
    }
  }

  // All the rest of it is the form's too.
  claim if result is :ready(damage) { @area() == damage.area }
  claim if result is :ready(damage) {
    damage.road == @road and damage.work == @work and @date == damage.date
  }

  claim if result is :ready(damage) {
    every question: Question {
      damage.answers.get(question)
        == replies.answer_for(@replies, question, @road, @work, damage.area)
    }
  }

  // Nobody said which foot touches a driveway, so that yes needs all of its ground still damaged.
  claim if result is :ready(damage) {
    every holder: Party {
      if damage.answer(:driveway(holder)) == :yes {
        any reply in @replies {
          (reply.question, reply.answer) == (Question.driveway(holder), Answer.yes)
            and (reply.road, reply.work) == (@road, @work)
            and reply.area is some(asked_about)
            and every foot: Foot { damage.area.has(foot) or not asked_about.has(foot) }
        }
      }
    }
  }

  claim if result is :ready(damage) {
    0 <= damage.area.along.from
      and damage.area.along.to <= @road.feet()
      and -100 <= damage.area.across.from
      and damage.area.across.to <= 100
  }

  claim if result is :ready(damage) and @side != :both { damage.area.side() == @side }

  area = (Area { along: @along(), across: @across() }) catch problem { return :unfinished(problem) }
  date = @date
    else return :unfinished(Problem { field: :date, correction: "Enter the date it was found." })
  if date > today {
    return :unfinished(Problem { field: :date, correction: "That date hasn't come yet." })
  }

  :ready(Damage { road: @road, area, work: @work, date, answers: @answers() })
}

// The answers that hold for the form as it now stands, whether or not it can be read.
pub fn Entry.answers(self) -> Map<Question, Answer> {
  replies.still_holding(@replies, @road, @work, @area())
}

pub fn Entry.area(self) -> Area? {
  // The claims about answers lean on this, even while the date is wrong.
  claim every today: Date {
    (result is none)
      == any field: Field { field != :date and typed.is_at_fault(self, field, today) }
  }

  claim if result is some(area) {
    every foot: Foot {
      area.has(foot)
        == (typed.is_within_mileposts(self, foot) and typed.is_within_offsets(self, foot))
    }
  }

  (Area { along: @along(), across: @across() }) catch _ { return none }
}

pub fn Entry.along(self) -> Span {
  from = read_milepost(@from, :from, @road)
  to = if @to.is_blank() { from } else { read_milepost(@to, :to, @road) }
  span_between(from, to, @road.feet())
}

pub fn Entry.across(self) -> Span {
  first = read_offset(@first_offset, :first_offset)
  is_spot = @side != :both and @second_offset.is_blank()
  second = if is_spot { first } else { read_offset(@second_offset, :second_offset) }
  if @side == :both {
    if first + second == 0 {
      fail Problem { field: :second_offset, correction: "Make it at least a foot wide." }
    }

    return Span { from: -first, to: second }
  }

  offsets = span_between(first, second, max_offset)
  if @side == :left { Span { from: -offsets.to, to: -offsets.from } } else { offsets }
}

// Damage on both sides crosses the lanes. On one side, either of its edges is enough to tell.
pub fn Entry.reaches_roadway(self) -> Bool {
  first = read_offset(@first_offset, :first_offset) catch _ { max_offset }
  second = read_offset(@second_offset, :second_offset) catch _ { max_offset }
  @side == :both or min(first, second) < @road.shoulder
}

// A milepost as it was typed, and the foot that it's read as.
pub data End { text: Text, feet: Int }

// The lower comes first.
pub fn Entry.typed_ends(self) -> (End, End) {
  claim succeeds == (@along() succeeds)
  claim if succeeds {
    typed.milepost_feet(result.0.text, @road) == result.0.feet
      and typed.milepost_feet(result.1.text, @road) == result.1.feet
      and result.0.feet <= result.1.feet
      and @along() == span_between(result.0.feet, result.1.feet, @road.feet())
  }

  from = End { text: @from, feet: read_milepost(@from, :from, @road) }
  if @to.is_blank() { return (from, from) }
  to = End { text: @to, feet: read_milepost(@to, :to, @road) }
  if from.feet <= to.feet { (from, to) } else { (to, from) }
}

fn read_milepost(text: Str, field: Field, road: Road) -> Int {
  claim if succeeds { 0 <= result <= road.feet() }

  if text.is_blank() {
    fail Problem { field, correction: "Enter the milepost where it starts." }
  }

  // Some phones' keypads have a comma in place of the point.
  milepost = Milepost.read(text.trim().replace(",", ".")) else fail Problem {
    field,
    correction: "Write a milepost such as 1.25, with up to three decimals.",
  }

  if milepost < 0.0 or milepost > road.end {
    fail Problem { field, correction: "{road.title} runs from milepost 0 to {road.end}." }
  }

  mileposts.to_feet(milepost)
}

fn read_offset(text: Str, field: Field) -> Int {
  if text.is_blank() {
    fail Problem { field, correction: "Enter its distance from the centerline." }
  }

  feet = text.trim().to_int()
    else fail Problem { field, correction: "Give the distance in whole feet." }
  if not (0 <= feet <= max_offset) {
    fail Problem {
      field,
      correction: "The records cover 0 to {max_offset} feet from the centerline.",
    }
  }

  feet
}
