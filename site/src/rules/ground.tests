import ./fixtures { area }

test "the two sides mirror each other, and share no foot" {
  (left, right) = (Foot { along: 0, across: -1 }, Foot { along: 0, across: 0 })
  expect left.offset() == 0 and right.offset() == 0
  expect Side.left.has(left) and not Side.left.has(right)
  expect Side.right.has(right) and not Side.right.has(left)
}

test "an area that stops at the centerline is on one side" {
  expect area(0, 9, -5, 0).side() == :left
  expect area(0, 9, 0, 5).side() == :right
  expect area(0, 9, -1, 1).side() == :both
}

test "areas join only along a whole edge" {
  expect area(0, 5, 0, 2).joined(area(5, 9, 0, 2)) == area(0, 9, 0, 2)
  expect area(0, 5, 0, 2).joined(area(0, 5, 2, 3)) == area(0, 5, 0, 3)
  expect area(0, 5, 0, 2).joined(area(5, 9, 0, 3)) is none
  expect area(0, 5, 0, 2).joined(area(6, 9, 0, 2)) is none
}

test "areas that only meet don't overlap" {
  expect not area(0, 5, 0, 2).overlaps(area(5, 9, 0, 2))
  expect area(0, 5, 0, 2).overlaps(area(4, 9, 1, 7))
}
