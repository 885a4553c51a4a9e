// What the crew has found.
import time { Date }
import ./ground { Area }
import ./parties { Party }
import ./roads { Road }

pub table Work | title: Str         | plural: Str {
  ditch        | "Washed-out ditch" | "ditches"
  pipe         | "Blocked pipe"     | "pipes"
  tree         | "Fallen tree"      | "trees"
  pothole      | "Pothole"          | "potholes"
}

// These can endanger traffic even when the damage itself lies off the road.
pub type Hazard = wires | overhang | water | undercut | other

// A question is about a hazard, or about whether the damage touches someone's driveway.
pub type Question = hazard(Hazard) | driveway(Party)

pub type Answer = yes | no | unsure

pub fn Answer.is_graver_than(self, other: Answer) -> Bool {
  claim result == (self != other and (self == :yes or other == :no))

  gravity(self) > gravity(other)
}

table gravity(answer: Answer) -> Int {
  :no     => 0
  :unsure => 1
  :yes    => 2
}

pub data Damage {
  road: Road,
  area: Area,
  work: Work,
  date: Date,
  answers: Map<Question, Answer> = Map(),
}

// Silence is never taken for a no.
pub fn Damage.answer(self, question: Question) -> Answer {
  claim (result == :no) == (@answers.get(question) == Answer.no)
  claim (result == :yes) == (@answers.get(question) == Answer.yes)

  @answers.get(question) else :unsure
}
