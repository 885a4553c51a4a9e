import ../rules/fixtures { area }

const frame = Frame { shown: area(1000, 1400, -50, 50) }

test "an area is placed in percent, and cut off at the frame" {
  expect frame.place(area(1100, 9000, -25, 0))
    == Rectangle { left: 25.0, top: 25.0, width: 75.0, height: 25.0 }
}

test "ticks fall on round mileposts" {
  expect frame.ticks() == [0.2, 0.22, 0.24, 0.26]
  expect whole(:mill_creek).ticks() == [1.0, 2.0, 3.0]
}

test "a pin steps aside only for one that it would cover" {
  spots =
    frame.pin_spots([area(1100, 1104, 20, 30), area(1104, 1108, 20, 30), area(1108, 1300, 20, 30)])
  expect spots.map(spot => spot.head) == [75.0, 67.0, 75.0]
}

type Along = Int where 0 <= it < 10_560
type Across = Int where -100 <= it < 100

test "the frame holds all the damage, and stays on the road" (
  a: Along,
  b: Along,
  c: Across,
  d: Across,
) {
  damaged = area(min(a, b), max(a, b) + 1, min(c, d), max(c, d) + 1)
  shown = around(:heron_lake, damaged).shown
  expect shown.contains(damaged) and area(0, 10_560, -100, 100).contains(shown)
}

test "pins that all point at one place still stay apart, and on the map" (a: Along, b: Across) {
  spots =
    Frame { shown: area(0, 10_560, -100, 100) }.pin_spots(List.filled(60, area(a, a + 1, b, b + 1)))
  for at, spot in spots {
    expect 0.0 <= spot.head_left <= 100.0 and 0.0 <= spot.head <= 100.0
    for other in spots[..at] {
      expect (other.head_left - spot.head_left).abs() >= 7.0 or (other.head - spot.head).abs() > 7.7
    }
  }
}
