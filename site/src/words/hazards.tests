test "every danger is named, and wires are dealt with before anything else" {
  advice = Advice.secure(true, [:wires])
  expect reason(advice) == "There is damage in a lane or on the shoulder and a tree in the wires."
  expect steps(advice)[0].starts_with("Treat every wire as live.")
}

test "each hazard has its own question, name and precaution" {
  wording = [
    (Hazard.wires, "any wires", "a tree in the wires", "call 911 and the co-op at 555-0133"),
    (Hazard.overhang, "still fall", "wood that could fall on the road", "nobody stand beneath"),
    (Hazard.water, "water, mud or ice", "water, mud or ice on the road", "Sign the wet stretch"),
    (Hazard.undercut, "cutting under", "an undercut shoulder", "Barricade the edge"),
    (Hazard.other, "any other way", "some other danger to traffic", "Keep traffic away"),
  ]
  expect wording.map(row => row.0) == Hazard.all
  for (hazard, asked, named, told) in wording {
    advice = Advice.secure(false, [hazard])
    expect ask(:hazard(hazard)).contains(asked)
    expect headline(advice) == "Secure the site first"
    expect reason(advice) == "There is {named}."
    expect steps(advice)[0].contains(told)
  }
}
