// A job's messages, and whether each has been told.
import time { Date }
import ../words/letters
import ./damage { Damage }
import ./ground { Span }
import ./kept { Kept, Telling }
import ./notices { Notice }
import ./parties { Party }
import ./portions { Portion }
import ./roads { Road }

// `about` has positions in the list of portions, and `last` is what the party was last told.
pub data Message {
  key party: Party,
  words: Text,
  road: Road,
  along: Span,
  about: List<Int>,
  last: Telling?,
  is_stand_down: Bool = false,
}

pub fn Message.is_told(self) -> Bool {
  not @is_stand_down and @last is some(told) and told.words == @words
}

pub fn Message.told_on(self, day: Date) -> Telling {
  Telling { day, words: @words, road: @road, along: @along, is_stand_down: @is_stand_down }
}

// `job` is none if the damage isn't a kept job's.
pub fn messages(job: Kept?, found: Damage, shares: [Portion]) -> List<Message> {
  due = notices.for_damage(found, shares).map(notice => message_for(notice, job, found, shares))
  kept = job else return due
  left_out = Party.all.filter(party => not due.any(message => message.party == party))
  due + left_out.filter_map(party => stand_down_for(party, kept, found))
}

fn stand_down_for(party: Party, job: Kept, found: Damage) -> Message? {
  told = try job.last_told(party)
  Message {
    party,
    words: letters.stand_down(party, told.road, told.along, found, job.number),
    road: told.road,
    along: told.along,
    about: [],
    last: told,
    is_stand_down: true,
  }
}

fn message_for(notice: Notice, job: Kept?, found: Damage, shares: [Portion]) -> Message {
  Message {
    party: notice.party,
    words: letters.write(notice, found, shares, number: job?.number),
    road: found.road,
    along: found.area.along,
    about: (notice.assigned + notice.disputed).sorted(),
    last: job?.last_told(notice.party),
  }
}
