import ./fixtures { area, damage_at }

fn checked(left: Int, right: Int) -> Damage {
  var damage = damage_at(area(0, 10, left, right))
  for hazard in hazards_of(:ditch) { damage.answers[:hazard(hazard)] = :no }
  damage
}

test "the shoulder's last foot is a danger, whatever the answers say" {
  expect advise(checked(14, 20)) == :secure(true, [])
  expect advise(checked(-20, -14)) == :secure(true, [])
  expect advise(checked(15, 20)) == :no_danger
  expect advise(checked(-20, -15)) == :no_danger
}

test "one hazard is enough, and a doubt isn't a no" {
  var damage = checked(40, 50)
  damage.answers[:hazard(:water)] = :unsure
  expect advise(damage) == :secure_until_checked([:water])
  damage.answers[:hazard(:undercut)] = :yes
  expect advise(damage) == :secure(false, [:undercut])
}
