// The parts of a kept job that tabs can change independently.
import ./damage { Question }
import ./entry { Entry }
import ./parties { Party }

pub type Part =
  | work
  | road
  | from
  | to
  | side
  | first_offset
  | second_offset
  | date
  | answer(Question)
  | added_warning(Question)  // a second call's "yes" or "not sure" about a hazard
  | secured
  | told(Party)

const fields: List<Part> = [:work, :road, :from, :to, :side, :first_offset, :second_offset, :date]

pub fn edited(before: Entry, after: Entry) -> List<Part> {
  fields.filter(field => copied([field], after, before) != before)
}

// Returns `form`, with these fields as they are in `source`.
pub fn copied(chosen: [Part], source: Entry, form: Entry) -> Entry {
  Entry {
    work: if chosen.has(:work) { source.work } else { form.work },
    road: if chosen.has(:road) { source.road } else { form.road },
    from: if chosen.has(:from) { source.from } else { form.from },
    to: if chosen.has(:to) { source.to } else { form.to },
    side: if chosen.has(:side) { source.side } else { form.side },
    first_offset: if chosen.has(:first_offset) { source.first_offset } else { form.first_offset },
    second_offset: if chosen.has(:second_offset) {
      source.second_offset
    } else {
      form.second_offset
    },
    date: if chosen.has(:date) { source.date } else { form.date },
    replies: copy form.replies,
  }
}
