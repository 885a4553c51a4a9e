// Who has to be told about which portions. A party gets one notice, however many concern it.
import ./parties { Party }
import ./portions { Portion }
import ./ruling { Ruling }

// The lists hold positions in the list of portions.
pub data Notice { key party: Party, assigned: List<Int>, disputed: List<Int> }

pub fn for_portions(shares: [Portion]) -> List<Notice> {
  // A portion that's assigned goes to its party, and to nobody else.
  claim every at, portion in shares {
    if portion.ruling.verdict is :assigned(party) {
      any notice in result { notice.party == party and notice.assigned.has(at) }
    }
  }

  claim every notice in result {
    every at in notice.assigned {
      0 <= at < shares.size and shares[at].ruling.verdict == :assigned(notice.party)
    }
  }

  // Every dispute goes to the engineer, and to each party that its records name.
  claim every at, portion in shares {
    every party: Party {
      if portion.ruling.verdict is :disputed(_)
          and (party == :engineer or any record in portion.ruling.basis { record.party == party }) {
        any notice in result { notice.party == party and notice.disputed.has(at) }
      }
    }
  }

  Party.all.map(party => notice_to(party, shares)).filter(notice => not notice.is_empty())
}

fn Notice.is_empty(self) -> Bool { @assigned.is_empty() and @disputed.is_empty() }

fn notice_to(party: Party, shares: [Portion]) -> Notice {
  claim result.party == party
  claim every at: Int {
    result.assigned.has(at)
      == (0 <= at < shares.size and shares[at].ruling.verdict == :assigned(party))
  }

  claim every at, portion in shares {
    if is_in_dispute(party, portion.ruling) { result.disputed.has(at) }
  }

  var assigned = List<Int>(), disputed = List<Int>()
  for at, portion in shares {
    if portion.ruling.verdict == :assigned(party) { assigned.push(at) }
    if is_in_dispute(party, portion.ruling) { disputed.push(at) }
  }

  Notice { party, assigned, disputed }
}

fn is_in_dispute(party: Party, decision: Ruling) -> Bool {
  decision.verdict is :disputed(_)
    and (party == :engineer or decision.basis.any(record => record.party == party))
}
