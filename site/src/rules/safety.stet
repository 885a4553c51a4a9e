// Whether to secure the site first. Nothing here is given a record or a party, so the advice can't
// depend on who owns the ground.
import ./damage { Answer, Damage, Hazard, Question, Work }
import ./ground { Foot }

pub type Advice =
  | secure(is_on_roadway: Bool, hazards: List<Hazard>)
  | secure_until_checked(unchecked: List<Hazard>)
  | no_danger

// `other` is always asked, so that there's a way to report a danger that nobody thought of.
pub fn hazards_of(work: Work) -> List<Hazard> {
  match work {
    :ditch | :pipe => [:water, :undercut, :other]
    :tree => [:wires, :overhang, :other]
    :pothole => [:other]
  }
}

pub fn advise(damage: Damage) -> Advice {
  // It takes just one foot on a lane or a shoulder, or one hazard.
  claim every foot: Foot {
    if damage.area.has(foot) and foot.offset() < damage.road.shoulder { result is :secure(_, _) }
  }

  claim every hazard: Hazard {
    if damage.answer(:hazard(hazard)) == :yes { result is :secure(_, _) }
  }

  // A site is never called safe because a question was skipped.
  claim if result is :no_danger {
    damage.answer(:hazard(:other)) == :no
      and every hazard in hazards_of(damage.work) { damage.answer(:hazard(hazard)) == :no }
  }

  is_on_roadway = damage.area.across.overlaps(damage.road.roadway())
  hazards = Hazard.all.filter(hazard => damage.answer(:hazard(hazard)) == :yes)
  if is_on_roadway or not hazards.is_empty() { return :secure(is_on_roadway, hazards) }

  unchecked = hazards_of(damage.work).filter(hazard => damage.answer(:hazard(hazard)) != :no)
  if unchecked.is_empty() { :no_danger } else { :secure_until_checked(unchecked) }
}

// A form that can't be read yet can still report a danger, but it can't rule one out.
pub fn advise_so_far(is_on_roadway: Bool, answers: Map<Question, Answer>) -> Advice {
  hazards = Hazard.all.filter(hazard => answers.get(:hazard(hazard)) == Answer.yes)
  if is_on_roadway or not hazards.is_empty() { return :secure(is_on_roadway, hazards) }
  :secure_until_checked([])
}
