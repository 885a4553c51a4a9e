import ./fixtures { date, filled }
import ./ground { Side }

const today = date("2027-01-08")

// The form, with the same answer given about each of a ditch's hazards.
fn answered(answer: Answer, form: Entry = filled) -> Entry {
  var entry = form
  for hazard in safety.hazards_of(:ditch) {
    entry = fixtures.answered(entry, :hazard(hazard), answer)
  }

  entry
}

const unchecked = Advice.secure_until_checked([])

test "a hazard is still reported while the form can't be read" {
  entry = answered(:yes)
  mistaken = [
    Entry { ..entry, date: none },
    Entry { ..entry, date: none, work: :pipe },
    Entry { ..entry, to: "15" },
    Entry { ..entry, second_offset: "110" },
    Entry { ..entry, from: "", to: "", first_offset: "", second_offset: "", date: none },
  ]
  for form in mistaken {
    expect for_form(form, today) == :secure(false, [:water, :undercut, :other])
  }
}

test "a reported hazard stays in the advice even if what can be read puts the damage elsewhere" {
  undated = Entry { ..answered(:yes), date: none }
  moved = [
    Entry { ..undated, road: :quarry },
    Entry { ..undated, from: "1.501", to: "2", first_offset: "" },
    Entry { ..undated, from: "", first_offset: "25", second_offset: "30" },
    Entry { ..undated, side: :left, first_offset: "" },
  ]
  for form in moved {
    expect for_form(form, today) == :secure(false, [:water, :undercut, :other])
  }
}

test "one edge on the shoulder puts the damage on the road, whatever else is missing" {
  blank = Entry { date: none }
  expect for_form(blank, today) == unchecked
  expect for_form(Entry { ..blank, first_offset: "15" }, today) == unchecked
  on_roadway = [
    Entry { ..blank, first_offset: "14", second_offset: "110" },
    Entry { ..blank, side: :left, second_offset: "14" },
    Entry { ..blank, side: :both },
  ]
  for form in on_roadway { expect for_form(form, today) == :secure(true, []) }
}

test "a form that can't be read is never called safe" {
  expect for_form(answered(:no), today) == :no_danger
  expect for_form(Entry { ..answered(:no), date: none }, today) == unchecked
  expect for_form(answered(:no), date("2027-01-07")) == unchecked
}

// A pair of fields, each holding one of the last three steps before the records end.
type Step = Int where 0 <= it <= 2
type Ends { first: Step, second: Step? }

fn retyped(form: Entry, along: Ends, across: Ends) -> Entry {
  (posts, feet) = (["3.598", "3.599", "3.6"], ["90", "95", "100"])
  Entry {
    ..form,
    from: posts[along.first],
    to: along.second.map(step => posts[step]) else "",
    first_offset: feet[across.first],
    second_offset: across.second.map(step => feet[step]) else "",
  }
}

test "a danger stays however the place is retyped" (along: (Ends, Ends), across: (Ends, Ends)) {
  hazards: List<Hazard> = [:water, :undercut, :other]
  for side in [Side.left, Side.right] {
    reported = answered(:yes, form: retyped(Entry { ..filled, side }, along.0, across.0))
    expect for_form(retyped(reported, along.1, across.1), today) == :secure(false, hazards)
  }
}
