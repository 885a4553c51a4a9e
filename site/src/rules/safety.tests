import ./fixtures { area, damage_at }
import ./roads { Road }

fn checked(left: Int, right: Int) -> Damage {
  var damage = damage_at(area(0, 10, left, right))
  for hazard in hazards_of(:ditch) { damage.answers[:hazard(hazard)] = :no }
  damage
}

test "the shoulder's last foot is a danger, whatever the answers say" {
  expect advise(checked(14, 20)) == :secure(true, [])
  expect advise(checked(-20, -14)) == :secure(true, [])
  expect advise(checked(15, 20)) == :no_danger
  expect advise(checked(-20, -15)) == :no_danger
}

// The claims take each road's width as given, so these are written out by hand.
test "each road has its own shoulder" {
  for (road, edge) in [(Road.mill_creek, 15), (Road.quarry, 16), (Road.heron_lake, 12)] {
    expect advise(Damage { ..checked(edge - 1, 30), road }) == :secure(true, [])
    expect advise(Damage { ..checked(edge, 30), road }) == :no_danger
  }
}

test "one hazard is enough, and a doubt isn't a no" {
  var damage = checked(40, 50)
  damage.answers[:hazard(:water)] = :unsure
  expect advise(damage) == :secure_until_checked([:water])
  damage.answers[:hazard(:undercut)] = :yes
  expect advise(damage) == :secure(false, [:undercut])
}
