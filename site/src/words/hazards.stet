// How the follow-up questions are asked, and what the crew is told to do about each danger.
import ../rules/damage { Hazard, Question }
import ../rules/parties { Party }
import ../rules/safety { Advice }
import ./english

pub fn ask(question: Question) -> Text {
  match question {
    :hazard(:wires) => "Is it touching or pulling down any wires?"
    :hazard(:overhang) => "Could any of it still fall on the road?"
    :hazard(:water) => "Is water, mud or ice reaching the road?"
    :hazard(:undercut) => "Is it cutting under the shoulder?"
    :hazard(:other) => "Could it endanger traffic in any other way?"
    :driveway(holder) => "Does it touch the {holder.short} driveway or its pipe?"
  }
}

table name(hazard: Hazard) -> Str {
  :wires    => "a tree in the wires"
  :overhang => "wood that could fall on the road"
  :water    => "water, mud or ice on the road"
  :undercut => "an undercut shoulder"
  :other    => "some other danger to traffic"
}

pub fn precaution(hazard: Hazard) -> Text {
  match hazard {
    :wires => "Treat every wire as live. Keep everyone 35 ft back, and call 911 and the co-op at {Party.electric.phone}."
    :overhang => "Close whatever it could fall on, and let nobody stand beneath it."
    :water => "Sign the wet stretch at both ends, and close the road if water is running across."
    :undercut => "Barricade the edge, and keep trucks off it, your own included."
    :other => "Keep traffic away from the danger until it's been dealt with."
  }
}

pub fn headline(advice: Advice) -> Str {
  match advice {
    :secure(_, _) => "Secure the site first"
    :secure_until_checked(_) => "Secure the site until you've checked it"
    :no_danger => "No danger to traffic reported"
  }
}

pub fn reason(advice: Advice) -> Text {
  match advice {
    :secure(is_on_roadway, found) => {
      var dangers: List<Text> = found.map(hazard => "{name(hazard)}")
      if is_on_roadway { dangers.insert(0, "damage in a lane or on the shoulder") }
      "There is {english.list(dangers)}."
    }
    :secure_until_checked([]) => "If it could endanger traffic, cones come before paperwork."
    :secure_until_checked(unchecked) =>
      "Not yet ruled out: {unchecked.map(hazard => "{name(hazard)}").join("; ")}."
    :no_danger => "It's clear of the lanes and shoulders, and each hazard has been ruled out."
  }
}

// Wires come first, since setting out cones beside them could kill someone.
pub fn steps(advice: Advice) -> List<Text> {
  claim every hazard: Hazard {
    if advice.names(hazard) { result.has(precaution(hazard)) }
  }

  claim if advice.names(:wires) and advice.puts_wires_first() {
    result.first() == precaution(:wires)
  }

  :secure(_, found) = advice else return []
  found.map(precaution) + [
    "Look for wires, then warn traffic both ways with signs and cones. Flag any blocked lane.",
    "Do this now, whoever owns it. The bill can be settled later.",
  ]
}
