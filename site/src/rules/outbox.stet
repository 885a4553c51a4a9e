// A job's messages, and whether each has been told.
import time { Date }
import ../words/letters
import ./damage { Answer, Damage }
import ./ground { Span }
import ./kept { Kept, Telling }
import ./notices { Notice }
import ./parties { Party }
import ./portions { Portion }
import ./roads { Road }
import ./safety

// `about` has positions in the list of portions, and `last` is what the party was last told.
pub data Message {
  key party: Party,
  words: Text,
  road: Road,
  along: Span,
  about: List<Int>,
  last: Telling?,
  is_stand_down: Bool = false,
}

pub fn Message.is_told(self) -> Bool {
  not @is_stand_down and @last is some(told) and told.words == @words
}

pub fn Message.told_on(self, day: Date) -> Telling {
  Telling { day, words: @words, road: @road, along: @along, is_stand_down: @is_stand_down }
}

// The party's last mark is for the very words of its message, or else it has no message, and either
// has no mark or was stood down.
pub spec fn is_up_to_date(party: Party, job: Kept, found: Damage, shares: [Portion]) -> Bool {
  opaque

  due = notices_due(job, found, shares)
  if job.last_mark(party) is some(mark) and not mark.is_stand_down {
    return any notice in due {
      notice.party == party
        and mark.words == letters.write(notice, found, shares, number: job.number)
    }
  }

  every notice in due { notice.party != party }
}

// A kept job's stand-downs come last.
pub fn of_kept(job: Kept, found: Damage, shares: [Portion]) -> List<Message> {
  claim every party: Party {
    (any message in result { message.party == party and not message.is_told() })
      == not is_up_to_date(party, job, found, shares)
  }

  // The co-op is never sent away from wires that may be there. They're asked about for any tree,
  // and for other damage while an answer about them holds.
  claim every message in result {
    if message.party == :electric and message.is_stand_down {
      found.answers.get(:hazard(:wires)) == Answer.no
        or (found.work != :tree and not found.answers.has(:hazard(:wires)))
    }
  }

  due = notices_due(job, found, shares)
  prove if job.last_told(:electric) is not none
      and (found.answer(:hazard(:wires)) == :yes or safety.doubts_wires(found)) {
    any notice in due { notice.party == :electric }
  }

  marked(job, found, shares, due) + stand_downs(job, found, due)
}

// A co-op that would be stood down while the wires are in doubt is asked to check them, first.
fn notices_due(job: Kept, found: Damage, shares: [Portion]) -> List<Notice> {
  spec usual = notices.for_damage(found, shares)
  claim if safety.doubts_wires(found)
      and job.last_mark(:electric) is some(mark)
      and not mark.is_stand_down
      and every notice in usual { notice.party != :electric } {
    result.first()?.party == Party.electric
      and result[0].purpose == :wire_check
      and result[1..] == usual
  } else {
    result == usual
  }

  notices.for_damage(found, shares, is_coop_told: job.last_told(:electric) is not none)
}

fn marked(job: Kept, found: Damage, shares: [Portion], due: [Notice]) -> List<Message> {
  claim every party: Party {
    (any message in result { message.party == party and not message.is_told() })
      == any notice in due {
        notice.party == party
          and job.last_told(party)?.words
            != letters.write(notice, found, shares, number: job.number)
      }
  }

  due.map(notice => Message {
    ..message_for(notice, found, shares, job.number),
    last: job.last_told(notice.party),
  })
}

pub fn of_unkept(found: Damage, shares: [Portion]) -> List<Message> {
  notices.for_damage(found, shares).map(notice => message_for(notice, found, shares, none))
}

fn stand_downs(job: Kept, found: Damage, due: [Notice]) -> List<Message> {
  // There's one for just the parties that were told, and now have no notice.
  claim every message in result { message.is_stand_down }
  claim every party: Party {
    (any message in result { message.party == party })
      == (job.last_told(party) is not none and every notice in due { notice.party != party })
  }

  var messages = List<Message>()
  for at, party in Party.all {
    invariant every other: Party {
      (any message in messages { message.party == other })
        == (Party.all[..at].has(other)
          and job.last_told(other) is not none
          and every notice in due { notice.party != other })
    }

    told = job.last_told(party) else continue
    if due.any(notice => notice.party == party) { continue }
    messages.push(Message {
      party,
      words: letters.stand_down(party, told.road, told.along, found, job.number),
      road: told.road,
      along: told.along,
      about: [],
      last: told,
      is_stand_down: true,
    })
  }

  messages
}

fn message_for(notice: Notice, found: Damage, shares: [Portion], number: Int?) -> Message {
  Message {
    party: notice.party,
    words: letters.write(notice, found, shares, number: number),
    road: found.road,
    along: found.area.along,
    about: (notice.assigned + notice.disputed).sorted(),
    last: none,
  }
}
