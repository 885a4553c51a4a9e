import ./fixtures { answered }

const water = Question.hazard(:water)

const ditch = Entry { from: "1", to: "2", first_offset: "16", second_offset: "24", date: none }

test "a No that's pressed again on trimmed damage still clears all of its first ground" {
  trimmed = Entry { ..answered(ditch, water, :no), to: "1.5" }
  expect answered(trimmed, water, :no) == trimmed
}

test "a No that's given afresh on trimmed damage clears only what's left" {
  trimmed = Entry { ..answered(ditch, water, :yes), to: "1.5" }
  cleared = answered(trimmed, water, :no)
  expect cleared.answers().get(water) == Answer.no
  expect Entry { ..cleared, to: "2" }.answers().is_empty()
}
