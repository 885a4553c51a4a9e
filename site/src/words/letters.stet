// The message that goes to each party.
import ../rules/damage { Damage }
import ../rules/ground { Span }
import ../rules/notices { Notice }
import ../rules/parties { Party }
import ../rules/portions { Portion }
import ../rules/roads { Road }
import ../rules/safety
import ./english
import ./hazards
import ./places
import ./reasons

// `number` is the job's, if it's kept.
pub fn write(notice: Notice, found: Damage, shares: [Portion], number: Int? = none) -> Text {
  paragraphs = [
    warning(found),
    if notice.purpose == :portions { wire_warning(found) } else { "" },
    opening(notice, found),
    listing("By the county's records, this is your job:", notice.assigned, found, shares),
    listing(
      "This is in dispute, and isn't assigned to anyone yet:",
      notice.disputed,
      found,
      shares,
    ),
    request(notice),
    if number is some(kept_as) { closing(kept_as) } else { "" },
  ]
  joined(paragraphs)
}

// `road` and `along` are what the party was told, and `found` is the damage as it now stands.
pub fn stand_down(party: Party, road: Road, along: Span, found: Damage, number: Int) -> Text {
  joined([
    warning(found),
    wire_warning(found),
    "{party.contact}: we told you of a job on {road.title} at {places.along(along)}. No part of that job concerns you now.",
    closing(number),
  ])
}

fn joined(paragraphs: [Text]) -> Text {
  paragraphs.filter(paragraph => not paragraph.is_empty()).join("\n\n")
}

fn closing(number: Int) -> Text { "Our job number is {number}." }

fn warning(found: Damage) -> Text {
  advice = safety.advise(found)
  match advice {
    :secure(_, _) =>
      "DANGER TO TRAFFIC. {hazards.reason(advice)} The site must be secured first, whoever owns it."
    :secure_until_checked(_) =>
      "Danger to traffic isn't ruled out yet, so the site must be secured first."
    :no_danger => ""
  }
}

// A live wire makes the whole tree deadly, including the portions that are someone else's job.
fn wire_warning(found: Damage) -> Text {
  match found.answer(:hazard(:wires)) {
    :yes =>
      "KEEP AWAY from every part of the tree until the electric co-op says the wires are dead."
    :unsure if safety.doubts_wires(found) =>
      "Keep away from the tree until it's known to be clear of wires."
    else => ""
  }
}

fn opening(notice: Notice, found: Damage) -> Text {
  what = found.work.title.lower_ascii()
  var place = "{found.road.title} at {places.along(found.area.along)}"

  // The line crew needs the whole damage, though little or none of it may be theirs to clear.
  if notice.purpose != :portions { place.add(", {places.across(found.road, found.area)}") }
  "{notice.party.contact}: on {english.date(found.date)}, a county crew found a {what} on {place}."
}

fn listing(heading: Str, positions: [Int], found: Damage, shares: [Portion]) -> Text {
  if positions.is_empty() { return "" }
  lines = positions.map(at => {
    portion = shares[at]
    "• {places.in_full(found.road, portion.area)}. {reasons.why(portion.ruling, found)}"
  })

  "{heading}\n{lines.join("\n")}"
}

fn request(notice: Notice) -> Text {
  if notice.party == :engineer {
    return "Please check the site and the records, and rule on whose job this is."
  }

  var sentences = List<Text>()
  match notice.purpose {
    :call_out => sentences.push(
      "Please come now and make the wires safe, and call {Party.county.phone} once they're dead."
    )
    :wire_check => sentences.push(
      "Wires aren't ruled out. Please come and check, and call {Party.county.phone} with what you find."
    )
    :portions => if not notice.assigned.is_empty() { sentences.push(call_to_work(notice.party)) }
  }

  if not notice.disputed.is_empty() {
    sentences.push(
      "Take anything that would settle the dispute to the County Engineer, {Party.engineer.phone}."
    )
  }

  sentences.join(" ")
}

fn call_to_work(party: Party) -> Text {
  if party == :county { return "Please open a work order." }
  if party.is_landowner {
    return "Please call us at {Party.county.phone} before you start the work."
  }

  "Please tell us at {Party.county.phone} when your crew can get to it."
}
