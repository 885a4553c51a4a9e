import ./fixtures { area, damage_at, record_for }

test "a dispute goes to its rivals and the engineer, and not to the neighbor" {
  records = [
    record_for(:county, :right_of_way, to: 60),
    record_for(:town, :right_of_way, from: 50, to: 60),
    record_for(:okafor, :deed, from: 70),
  ]
  expect for_portions(portions.divide(records, damage_at(area(10, 90, 16, 24)))) == [
    Notice { party: :county, assigned: [0], disputed: [1] },
    Notice { party: :town, assigned: [], disputed: [1] },
    Notice { party: :okafor, assigned: [3], disputed: [] },
    Notice { party: :engineer, assigned: [], disputed: [1, 2] },
  ]
}
