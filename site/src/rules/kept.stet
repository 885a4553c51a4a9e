// A job on the list.
import json { Json }
import time { Date }
import ./entry { Entry }
import ./ground { Span }
import ./parties { Party }
import ./parts { Part }
import ./roads { Road }
import ./securing { Secured }
import ./turns { Turn }

// A mark that a party was told these words, about this length of road.
pub data Telling { day: Date, words: Text, road: Road, along: Span, is_stand_down: Bool = false }

// Only a party's last mark can count. The earlier ones stay, so that taking back a mark that was
// made by mistake doesn't forget what the party really heard.
pub data Kept {
  key number: Int,
  form: Entry,
  secured: Secured? = none,
  told: Map<Party, List<Telling>> = Map(),
  is_closed: Bool = false,
  // When each part was last set.
  turns: Map<Part, Turn> = Map(),
}

pub Kept is Json { is_saved = true }

pub fn Kept.is_secured(self, today: Date) -> Bool {
  @secured is some(mark) and @form.read(today) is :ready(damage) and mark.covers(damage)
}

pub fn Kept.next_turn(self) -> Turn {
  // A new change never gives way to one that's already saved, whatever the clock says.
  claim every _, turn in @turns { result.round > turn.round }

  Turn { round: (@turns.values().map(turn => turn.round).max() else 0) + 1 }
}

pub fn Kept.form_turns(self) -> Map<Part, Turn> {
  @turns.filter((part, _) => part is not :secured | :told(_))
}

pub fn Kept.was_set_after(self, part: Part, turn: Turn) -> Bool {
  @turns.get(part) is some(last) and last.is_after(turn)
}

pub fn Kept.last_mark(self, party: Party) -> Telling? {
  marks = try @told.get(party)
  marks.last()
}

// A party that has been stood down counts as never told.
pub fn Kept.last_told(self, party: Party) -> Telling? {
  mark = try @last_mark(party)
  if mark.is_stand_down { none } else { mark }
}
