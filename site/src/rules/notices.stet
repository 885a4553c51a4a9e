// Who has to be told about which portions. A party gets one notice, however many concern it.
import ./damage { Damage }
import ./ground { Foot }
import ./parties { Party }
import ./portions { Portion }
import ./records { Record }
import ./ruling { Ruling }
import ./safety

// Only the co-op's notice can be about wires. It then still lists any portions of its own.
pub type Purpose =
  | portions
  | call_out    // to come and make the wires safe
  | wire_check  // to come and see whether there are any

// The lists hold positions in the list of portions.
pub data Notice {
  key party: Party,
  assigned: List<Int>,
  disputed: List<Int>,
  purpose: Purpose = :portions,
}

// `is_coop_told` says that the co-op has been told of this job, and hasn't been stood down.
pub fn for_damage(damage: Damage, shares: [Portion], is_coop_told: Bool = false) -> List<Notice> {
  claim never panics
  claim terminates

  // Reported wires call out the co-op, first, whoever holds the ground. If they're in doubt, and it
  // would otherwise be stood down, it's asked first to check them. Nobody else is sent to wires.
  spec is_in_wires = damage.answer(:hazard(:wires)) == :yes
  spec needs_check = is_coop_told
    and safety.doubts_wires(damage)
    and every usual in for_portions(shares) { usual.party != :electric }
  claim if is_in_wires {
    result.first()?.party == Party.electric
  } else if needs_check {
    result.first()?.party == Party.electric and result[1..] == for_portions(shares)
  } else {
    result == for_portions(shares)
  }

  claim every notice in result {
    (notice.purpose == :call_out) == (is_in_wires and notice.party == :electric)
      and (notice.purpose == :wire_check) == (needs_check and notice.party == :electric)
  }

  claim has_one_for_each_party(result)

  // That gives nobody a portion, and takes none away.
  claim every usual in for_portions(shares) {
    any notice in result { is_about_the_same(notice, usual) }
  }

  claim every notice in result {
    (notice.purpose != :portions and notice.is_empty())
      or any usual in for_portions(shares) { is_about_the_same(notice, usual) }
  }

  by_ground = for_portions(shares)
  own: read Notice? = by_ground.first_where(notice => notice.party == :electric)
  purpose: Purpose = if damage.answer(:hazard(:wires)) == :yes {
    :call_out
  } else if is_coop_told and own is none and safety.doubts_wires(damage) {
    :wire_check
  } else {
    return by_ground
  }

  to_coop = own else Notice { party: :electric, assigned: [], disputed: [] }
  [Notice { ..to_coop, purpose }] + by_ground.filter(notice => notice.party != :electric)
}

spec fn has_one_for_each_party(notices: [Notice]) -> Bool {
  every later in 0..notices.size {
    every earlier in 0..later { notices[earlier].party != notices[later].party }
  }
}

spec fn is_about_the_same(one: Notice, other: Notice) -> Bool {
  one.party == other.party and one.assigned == other.assigned and one.disputed == other.disputed
}

fn for_portions(shares: [Portion]) -> List<Notice> {
  claim never panics
  claim terminates

  // A portion that's assigned goes to its party, and to nobody else.
  claim every at, portion in shares {
    if portion.ruling.verdict is :assigned(party) {
      any notice in result { notice.party == party and notice.assigned.has(at) }
    }
  }

  claim every notice in result {
    every at in notice.assigned {
      0 <= at < shares.size and shares[at].ruling.verdict == :assigned(notice.party)
    }
  }

  // Every dispute goes to the engineer, and to each party that its records name.
  claim every at, portion in shares {
    every party: Party {
      if portion.ruling.verdict is :disputed(_)
          and (party == :engineer or any record in portion.ruling.basis { record.party == party }) {
        any notice in result { notice.party == party and notice.disputed.has(at) }
      }
    }
  }

  // Nobody else is told of a dispute, and nothing else is called one.
  claim every notice in result {
    every at in notice.disputed {
      0 <= at < shares.size
        and shares[at].ruling.verdict is :disputed(_)
        and (notice.party == :engineer
          or any record in shares[at].ruling.basis { record.party == notice.party })
    }
  }

  // Nobody gets two notices, or an empty one, and no portion is listed twice.
  claim has_one_for_each_party(result)
  claim every notice in result {
    notice.assigned.size + notice.disputed.size > 0
      and rises(notice.assigned)
      and rises(notice.disputed)
  }

  claim every notice in result { notice.purpose == :portions }

  Party.all.map(party => notice_to(party, shares)).filter(notice => not notice.is_empty())
}

spec fn rises(positions: [Int]) -> Bool {
  every at in 1..positions.size { positions[at - 1] < positions[at] }
}

// From the records to the notices, no party with a stake in any foot of the damage goes untold.
pub proof fn nobody_is_left_out(records: [Record], damage: Damage, foot: Foot, record: Record) {
  require damage.area.has(foot)
  require records.has(record) and ruling.is_in_the_running(record, records, damage, foot)

  spec shares = portions.divide(records, damage)
  claim any notice in for_damage(damage, shares) {
    notice.party == record.party and any at, portion in shares {
      portion.area.has(foot) and (notice.assigned.has(at) or notice.disputed.has(at))
    }
  }

  // The ground alone gives it such a notice, and a call-out takes none away.
  prove any notice in for_portions(shares) {
    notice.party == record.party and any at, portion in shares {
      portion.area.has(foot) and (notice.assigned.has(at) or notice.disputed.has(at))
    }
  }
}

fn Notice.is_empty(self) -> Bool { @assigned.is_empty() and @disputed.is_empty() }

fn notice_to(party: Party, shares: [Portion]) -> Notice {
  claim result.party == party and result.purpose == :portions
  claim every at: Int {
    result.assigned.has(at)
      == (0 <= at < shares.size and shares[at].ruling.verdict == :assigned(party))
  }

  claim every at: Int {
    result.disputed.has(at) == (0 <= at < shares.size and is_in_dispute(party, shares[at].ruling))
  }

  claim rises(result.assigned) and rises(result.disputed)

  var assigned = List<Int>(), disputed = List<Int>()
  for at, portion in shares {
    if portion.ruling.verdict == :assigned(party) { assigned.push(at) }
    if is_in_dispute(party, portion.ruling) { disputed.push(at) }
  }

  Notice { party, assigned, disputed }
}

fn is_in_dispute(party: Party, decision: Ruling) -> Bool {
  decision.verdict is :disputed(_)
    and (party == :engineer or decision.basis.any(record => record.party == party))
}
