import ./damage { Answer }
import ./fixtures { area, damage_at, record_for }

test "a dispute goes to its rivals and the engineer, and not to the neighbor" {
  records = [
    record_for(:county, :right_of_way, to: 60),
    record_for(:town, :right_of_way, from: 50, to: 60),
    record_for(:okafor, :deed, from: 70),
  ]
  expect for_portions(portions.divide(records, damage_at(area(10, 90, 16, 24)))) == [
    Notice { party: :county, assigned: [0], disputed: [1] },
    Notice { party: :town, assigned: [], disputed: [1] },
    Notice { party: :okafor, assigned: [3], disputed: [] },
    Notice { party: :engineer, assigned: [], disputed: [1, 2] },
  ]
}

test "wires call the co-op out, and a doubt has it check only if it's been told and has no portion" {
  (wires, is_told, holder) = (each(Answer.all), each(false, true), each(Party.town, Party.electric))
  var tree = damage_at(area(10, 20, 16, 24), work: :tree)
  tree.answers[:hazard(:wires)] = wires
  shares = portions.divide([record_for(holder, :right_of_way)], tree)
  expected: List<(Party, Purpose)> = match (wires, is_told, holder) {
    (:yes, _, :electric) => [(:electric, :call_out)]
    (:yes, _, _) => [(:electric, :call_out), (:town, :portions)]
    (:unsure, true, :town) => [(:electric, :wire_check), (:town, :portions)]
    else => [(holder, :portions)]
  }

  due = for_damage(tree, shares, is_coop_told: is_told)
  expect due.map(notice => (notice.party, notice.purpose)) == expected
}
