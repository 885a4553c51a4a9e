// A job on the list.
import json { Json }
import time { Date }
import ./entry { Entry }
import ./ground { Span }
import ./parties { Party }
import ./roads { Road }
import ./securing { Secured }

// A mark that a party was told these words, about this length of road.
pub data Telling { day: Date, words: Text, road: Road, along: Span, is_stand_down: Bool = false }

// Only a party's last mark can count. The earlier ones stay, so that taking back a mark that was
// made by mistake doesn't forget what the party really heard.
pub data Kept {
  key number: Int,
  form: Entry,
  secured: Secured? = none,
  told: Map<Party, List<Telling>> = Map(),
  is_closed: Bool = false,
}

pub Kept is Json { is_saved = true }

pub fn Kept.is_secured(self, today: Date) -> Bool {
  @secured is some(mark) and @form.read(today) is :ready(damage) and mark.covers(damage)
}

pub fn Kept.last_mark(self, party: Party) -> Telling? {
  marks = try @told.get(party)
  marks.last()
}

// A party that has been stood down counts as never told.
pub fn Kept.last_told(self, party: Party) -> Telling? {
  mark = try @last_mark(party)
  if mark.is_stand_down { none } else { mark }
}
