// The mark that a site has been secured, and how long it counts.
import time { Date }
import ./damage { Damage, Hazard }
import ./ground { Area, Foot }
import ./roads { Road }
import ./safety

// `hazards` has those that were answered "yes" at the time.
pub data Secured { day: Date, road: Road, area: Area, hazards: List<Hazard> }

pub fn mark(damage: Damage, day: Date) -> Secured {
  claim (result.day, result.road, result.area) == (day, damage.road, damage.area)
  claim every hazard: Hazard {
    result.hazards.has(hazard) == (damage.answer(:hazard(hazard)) == :yes)
  }

  claim result.covers(damage)

  Secured { day, road: damage.road, area: damage.area, hazards: safety.reported(damage.answers) }
}

pub fn Secured.covers(self, damage: Damage) -> Bool {
  claim result
    == (@road == damage.road
      and every foot: Foot { @area.has(foot) or not damage.area.has(foot) }
      and every hazard: Hazard {
        @hazards.has(hazard) or damage.answer(:hazard(hazard)) != :yes
      })

  @takes_in(damage) and safety.reported(damage.answers).all(hazard => @hazards.has(hazard))
}

pub fn Secured.takes_in(self, damage: Damage) -> Bool {
  @road == damage.road and @area.contains(damage.area)
}
