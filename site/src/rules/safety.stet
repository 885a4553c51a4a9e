// Whether to secure the site first. Nothing here is given a record or a party, so the advice can't
// depend on who owns the ground.
import ./damage { Answer, Damage, Hazard, Question, Work }
import ./ground { Foot }

pub type Advice =
  | secure(is_on_roadway: Bool, hazards: List<Hazard>)
  | secure_until_checked(unchecked: List<Hazard>)
  | no_danger

// The hazards that the advice gives a precaution for.
pub spec fn Advice.names(self, hazard: Hazard) -> Bool {
  self is :secure(_, hazards) and hazards.has(hazard)
}

// Setting out cones beside a live wire could kill someone.
pub spec fn Advice.puts_wires_first(self) -> Bool {
  if self is :secure(_, hazards) and hazards.has(:wires) { hazards[0] == :wires } else { true }
}

// `other` is always asked, so that there's a way to report a danger that nobody thought of.
pub fn hazards_of(work: Work) -> List<Hazard> {
  // The other claims lean on this list, and would still hold if a hazard fell off it.
  claim result.has(:other)
  claim if work == :tree { result.has(:wires) and result.has(:overhang) }
  claim if work is :ditch | :pipe { result.has(:water) and result.has(:undercut) }

  match work {
    :ditch | :pipe => [:water, :undercut, :other]
    :tree => [:wires, :overhang, :other]
    :pothole => [:other]
  }
}

// A hazard that was reported for another kind of damage is checked too, so it can be taken back.
pub fn hazards_to_check(damage: Damage) -> List<Hazard> {
  claim every hazard: Hazard {
    result.has(hazard)
      == (hazards_of(damage.work).has(hazard) or damage.answers.has(:hazard(hazard)))
  }

  claim every later in 0..result.size {
    every earlier in 0..later { result[earlier] != result[later] }
  }

  usual = hazards_of(damage.work)
  Hazard.all.filter(hazard => usual.has(hazard) or damage.answers.has(:hazard(hazard)))
}

// The hazards that are answered "yes", with wires first.
pub fn reported(answers: Map<Question, Answer>) -> List<Hazard> {
  claim every hazard: Hazard {
    result.has(hazard) == (answers.get(:hazard(hazard)) == Answer.yes)
  }

  Hazard.all.filter(hazard => answers.get(:hazard(hazard)) == Answer.yes)
}

// Whether the question about wires is asked, and shows "Not sure".
pub fn doubts_wires(damage: Damage) -> Bool {
  claim result
    == (damage.answer(:hazard(:wires)) == :unsure
      and (damage.work == :tree or damage.answers.has(:hazard(:wires))))

  damage.answer(:hazard(:wires)) == :unsure and hazards_to_check(damage).has(:wires)
}

pub fn advise(damage: Damage) -> Advice {
  // It takes just one foot on a lane or a shoulder.
  claim (result is :secure(true, _)) == any foot: Foot {
    damage.area.has(foot) and foot.offset() < damage.road.shoulder
  }

  // Or one hazard, and the advice names each that was reported, and no other.
  claim every hazard: Hazard {
    result.names(hazard) == (damage.answer(:hazard(hazard)) == :yes)
  }

  claim result.puts_wires_first()

  // A site is never called safe because a question was skipped.
  claim if result is :no_danger {
    damage.answer(:hazard(:other)) == :no
      and every hazard in hazards_to_check(damage) { damage.answer(:hazard(hazard)) == :no }
  }

  // A crew would learn to ignore an alarm that gave no reason.
  claim if result is :secure(false, named) { not named.is_empty() }
  claim if result is :secure_until_checked(open) {
    not open.is_empty() and every hazard: Hazard {
      open.has(hazard)
        == (hazards_to_check(damage).has(hazard) and damage.answer(:hazard(hazard)) == :unsure)
    }
  }

  is_on_roadway = damage.area.across.overlaps(damage.road.roadway())

  // If any foot is on the roadway, then so is one that's nearest the centerline.
  spec across = damage.area.across
  spec nearest = Foot {
    along: damage.area.along.from,
    across: max(across.from, min(0, across.to - 1)),
  }

  prove damage.area.has(nearest) and is_on_roadway == (nearest.offset() < damage.road.shoulder)

  hazards = reported(damage.answers)
  if is_on_roadway or not hazards.is_empty() { return :secure(is_on_roadway, hazards) }

  unchecked = hazards_to_check(damage).filter(hazard => damage.answer(:hazard(hazard)) != :no)
  if unchecked.is_empty() { :no_danger } else { :secure_until_checked(unchecked) }
}

// A form that can't be read yet can still report a danger, but it can't rule one out.
pub fn advise_so_far(is_on_roadway: Bool, answers: Map<Question, Answer>) -> Advice {
  claim (result is :secure(true, _)) == is_on_roadway
  claim every hazard: Hazard {
    result.names(hazard) == (answers.get(:hazard(hazard)) == Answer.yes)
  }

  claim result.puts_wires_first()
  claim result is not :no_danger
  claim if result is :secure_until_checked(open) {
    every hazard: Hazard {
      open.has(hazard) == (answers.get(:hazard(hazard)) == Answer.unsure)
    }
  }

  hazards = reported(answers)
  if is_on_roadway or not hazards.is_empty() { return :secure(is_on_roadway, hazards) }
  :secure_until_checked(Hazard.all.filter(hazard => answers.get(:hazard(hazard)) == Answer.unsure))
}
