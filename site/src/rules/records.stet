// A record makes one party responsible for some of the ground on or beside a road.
import ./damage { Damage, Question, Work }
import ./ground { Area, Foot, Side, Span }
import ./parties { Party }
import ./roads { Road }
import ./terms { Term }

// A record overrides those in the layers below it.
pub table Kind | title: Str     | layer: Int {
  right_of_way | "Right-of-way" | 1
  deed         | "Deed"         | 1
  agreement    | "Agreement"    | 2
  permit       | "Permit"       | 3
}

// The claims about rulings go by these numbers, and would hold for any order of the layers.
claim Kind.permit.layer > Kind.agreement.layer > Kind.deed.layer
  and Kind.deed.layer == Kind.right_of_way.layer

pub data Record {
  key id: Text,
  title: Text,
  kind: Kind,
  party: Party,
  road: Road,
  along: Span,
  side: Side,
  offsets: Span,
  term: Term = Term {},
  work: List<Work> = [:ditch, :pipe, :tree, :pothole],
  // A permit counts only if the damage touches the thing that was permitted.
  only_if: Question? = none,
} where offsets.from >= 0

pub fn Record.covers(self, foot: Foot) -> Bool {
  @along.has(foot.along) and @side.has(foot) and @offsets.has(foot.offset())
}

// Whether a record counts for some damage, on the ground that it covers, and if not, why.
pub type Standing =
  | applies
  | awaits_answer
  | other_road
  | not_started
  | expired
  | other_work
  | out_of_season
  | not_touched

pub fn Standing.counts(self) -> Bool { self is :applies | :awaits_answer }

pub fn Record.standing(self, damage: Damage) -> Standing {
  if @road != damage.road { return :other_road }
  if @term.starts_after(damage.date) { return :not_started }
  if @term.ends_before(damage.date) { return :expired }
  if not @work.has(damage.work) { return :other_work }
  if not @term.has(damage.date) { return :out_of_season }

  question = @only_if else return :applies
  match damage.answer(question) {
    :yes => :applies
    :unsure => :awaits_answer
    :no => :not_touched
  }
}

// Whether the record covers any of the damaged ground, whatever its terms.
pub fn Record.reaches(self, damage: Damage) -> Bool {
  claim every foot: Foot {
    if @road == damage.road and damage.area.has(foot) and @covers(foot) { result }
  }

  @road == damage.road and @areas().any(area => area.overlaps(damage.area))
}

// Returns the record's ground, as one area for each side that it's on.
pub fn Record.areas(self) -> List<Area> {
  left = Area { along: @along, across: Span { from: -@offsets.to, to: -@offsets.from } }
  right = Area { along: @along, across: @offsets }
  match @side {
    :left => [left]
    :right => [right]
    :both => [left, right]
  }
}
