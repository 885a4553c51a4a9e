import ./fixtures { area, damage_at, date, record_for }
import ./terms { Term }

const driveway = Question.driveway(:okafor)
const permit = Record { ..record_for(:okafor, :permit, side: :right), only_if: driveway }

test "a driveway is asked about only where its permit could matter" {
  expect questions([permit], damage_at(area(99, 120, 16, 24))).has(driveway)
  expect not questions([permit], damage_at(area(100, 120, 16, 24))).has(driveway)
  expect not questions([permit], damage_at(area(0, 50, -24, 0))).has(driveway)

  lapsed = Record { ..permit, term: Term { last: date("2020-01-01") } }
  expect not questions([lapsed], damage_at(area(0, 50, 16, 24))).has(driveway)
}

test "a question is asked once, and stays after it's answered" {
  var damage = damage_at(area(0, 50, 16, 24), work: :pothole)
  damage.answers[driveway] = :no
  expect questions([permit, permit], damage) == [:hazard(:other), driveway]
}
