test "every danger is named, and wires are dealt with before anything else" {
  advice = Advice.secure(true, [:wires])
  expect reason(advice) == "There is damage in a lane or on the shoulder and a tree in the wires."
  expect steps(advice)[0].starts_with("Treat every wire as live.")
}
