// Who is responsible for one square foot.
import time { Date }
import ./damage { Damage }
import ./ground { Foot }
import ./parties { Party }
import ./records { Record }

pub type Dispute = no_record | conflict | unanswered

pub type Verdict = assigned(Party) | disputed(Dispute)

// `basis` has the records that the verdict rests on.
pub data Ruling { verdict: Verdict, basis: List<Record> }

// The brief's limits on a record, spelled out apart from the code that applies them.
pub spec fn is_within_terms(record: Record, damage: Damage, foot: Foot) -> Bool {
  is_on_its_ground = record.road == damage.road
    and record.along.from <= foot.along < record.along.to
    and record.offsets.from <= foot.offset() < record.offsets.to
  is_on_its_side = if foot.across < 0 { record.side != :right } else { record.side != :left }
  is_on_its_ground
    and is_on_its_side
    and is_within_dates(record, damage.date)
    and record.work.has(damage.work)
}

spec fn is_within_dates(record: Record, date: Date) -> Bool {
  if record.term.first is some(first) and date < first { return false }
  if record.term.last is some(last) and last < date { return false }
  if record.term.season is some(season) { season.has(date) } else { true }
}

// The record is within its terms, and whatever it depends on has been confirmed.
spec fn binds(record: Record, damage: Damage, foot: Foot) -> Bool {
  if record.only_if is some(question) and damage.answer(question) != :yes { return false }
  is_within_terms(record, damage, foot)
}

// The record binds or still might, and no record that binds is in a higher layer.
pub spec fn is_in_the_running(
  record: Record,
  records: [Record],
  damage: Damage,
  foot: Foot,
) -> Bool {
  if record.only_if is some(question) and damage.answer(question) == :no { return false }
  is_within_terms(record, damage, foot) and every other in records {
    if binds(other, damage, foot) { other.kind.layer <= record.kind.layer }
  }
}

pub fn rule(records: [Record], damage: Damage, foot: Foot) -> Ruling {
  // No record has a say outside its ground, side, dates or kind of work.
  claim every record in result.basis {
    records.has(record) and is_within_terms(record, damage, foot)
  }

  // Nobody is handed a job without a record that binds them, and that outranks every record that
  // binds someone else. So a tie is never settled by the order of the records.
  claim if result.verdict is :assigned(party) {
    any record in records {
      record.party == party and binds(record, damage, foot) and every rival in records {
        if rival.party != party and binds(rival, damage, foot) {
          rival.kind.layer < record.kind.layer
        }
      }
    }
  }

  // A permit isn't passed over just because nobody has said what the damage touches.
  claim if result.verdict is :assigned(party) {
    not result.basis.is_empty() and every record in result.basis {
      record.party == party and is_unrivaled(record, records, damage, foot)
    }
  }

  // Nor is a clear case called a dispute.
  claim every record in records {
    if binds(record, damage, foot) and is_unrivaled(record, records, damage, foot) {
      result.verdict == :assigned(record.party)
    }
  }

  // The basis leaves out no rival, who would get no message, and drags in nobody who's overridden.
  claim every record in records {
    result.basis.has(record) == is_in_the_running(record, records, damage, foot)
  }

  // Each dispute is of the right kind.
  claim (result.verdict == :disputed(:no_record))
    == every record in records { not binds(record, damage, foot) }

  claim (result.verdict == :disputed(:conflict)) == any one in result.basis {
    any other in result.basis {
      one.party != other.party and binds(one, damage, foot) and binds(other, damage, foot)
    }
  }

  claim if result.verdict == :disputed(:unanswered) {
    any waiting in result.basis {
      waiting.only_if is some(question)
        and damage.answer(question) == :unsure
        and any other in result.basis {
          other.party != waiting.party and binds(other, damage, foot)
        }
    }
  }

  weigh(records.filter(record => has_a_say(record, damage, foot)), damage)
}

fn has_a_say(record: Record, damage: Damage, foot: Foot) -> Bool {
  record.covers(foot) and record.standing(damage).counts()
}

// Two feet that lie under the same records get the same ruling.
pub proof fn rules_alike(records: [Record], damage: Damage, one: Foot, other: Foot) {
  require every record in records { record.covers(one) == record.covers(other) }
  claim rule(records, damage, one) == rule(records, damage, other)

  filter_same(
    records,
    record => has_a_say(record, damage, one),
    record => has_a_say(record, damage, other),
  )
}

spec fn is_unrivaled(record: Record, records: [Record], damage: Damage, foot: Foot) -> Bool {
  every rival in records {
    if rival.party != record.party and is_within_terms(rival, damage, foot) {
      rival.kind.layer < record.kind.layer
        or (rival.only_if is some(question) and damage.answer(question) == :no)
    }
  }
}

// The highest layer that surely applies decides, along with any record above it that still might.
fn weigh(candidates: [Record], damage: Damage) -> Ruling {
  certain = candidates.filter(record => record.standing(damage) == :applies)
  top = certain.max_by(record => record.kind.layer)
    else return Ruling { verdict: :disputed(:no_record), basis: candidates }

  basis = candidates.filter(record => record.kind.layer >= top.kind.layer)
  rivals = basis.filter(record => record.party != top.party)
  verdict: Verdict = if rivals.is_empty() {
    :assigned(top.party)
  } else if rivals.any(record => record.standing(damage) == :applies) {
    :disputed(:conflict)
  } else {
    :disputed(:unanswered)
  }

  Ruling { verdict, basis }
}

// Returns each party that the basis names, once.
pub fn Ruling.parties(self) -> List<Party> {
  claim every party: Party {
    result.has(party) == any record in @basis { record.party == party }
  }

  Party.all.filter(party => @basis.any(record => record.party == party))
}
