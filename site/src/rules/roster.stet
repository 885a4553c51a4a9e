// The list of jobs: which group each is in, and in what order.
import time { Date }
import ./advising
import ./damage { Answer, Damage, Hazard }
import ./entry { Entry }
import ./ground { Foot }
import ./kept { Kept }
import ./outbox { is_up_to_date }
import ./parties { Party }
import ./portions { Portion }
import ./records { Record }
import ./replies { Reply }
import ./safety { Advice }

pub table Group | title: Str {
  to_secure     | "Secure the site"
  to_tell       | "Someone to tell"
  waiting       | "Waiting"
  closed        | "Closed"
}

pub data Row {
  key number: Int,
  form: Entry,
  advice: Advice,
  group: Group,
  untold: List<Party>,
  is_disputed: Bool,
  is_secured: Bool,
  has_wires: Bool,
}

pub fn needs_securing(job: Kept, today: Date) -> Bool {
  // A form that can't be read rules nothing out.
  claim if job.form.read(today) is :unfinished(_) { result }

  // A site that isn't known to be safe has been secured foot for foot, against each danger
  // reported.
  claim if job.form.read(today) is :ready(found) {
    result
      == (safety.advise(found) is not :no_danger
        and not (job.secured is some(mark)
          and mark.road == found.road
          and every foot: Foot { mark.area.has(foot) or not found.area.has(foot) }
          and every hazard: Hazard {
            mark.hazards.has(hazard) or found.answer(:hazard(hazard)) != :yes
          }))
  }

  advising.for_form(job.form, today) is not :no_danger and not job.is_secured(today)
}

fn untold_of(job: Kept, found: Damage, shares: [Portion]) -> List<Party> {
  claim every party: Party {
    result.has(party) == not is_up_to_date(party, job, found, shares)
  }

  due = outbox.of_kept(job, found, shares)
  var untold = List<Party>()
  for at, message in due {
    invariant every party: Party {
      untold.has(party)
        == any earlier in due[..at] { earlier.party == party and not earlier.is_told() }
    }

    if not message.is_told() { untold.push(message.party) }
  }

  untold
}

pub fn row(job: Kept, records: [Record], today: Date) -> Row {
  claim (result.number, result.form, result.advice)
    == (job.number, job.form, advising.for_form(job.form, today))
  claim (result.group == :closed) == job.is_closed
  claim (result.group == :to_secure) == (not job.is_closed and needs_securing(job, today))

  // A job waits just when it needs no securing, and nobody is behind on it.
  claim (result.group == :waiting)
    == (not job.is_closed
      and not needs_securing(job, today)
      and job.form.read(today) is :ready(found)
      and every party: Party {
        is_up_to_date(party, job, found, portions.divide(records, found))
      })

  claim every party: Party {
    result.untold.has(party)
      == (job.form.read(today) is :ready(found)
        and not is_up_to_date(party, job, found, portions.divide(records, found)))
  }

  // It says "Secured" just while the mark takes in every damaged foot and every danger reported.
  claim result.is_secured
    == (job.secured is some(mark) and job.form.read(today) is :ready(found) and mark.covers(found))
  claim if result.is_secured { result.group != :to_secure }

  // It says "Wires" just while they're answered yes, whether or not the form can be read.
  claim result.has_wires == (job.form.answers().get(:hazard(:wires)) == Answer.yes)

  var untold = List<Party>(), is_disputed = false
  if job.form.read(today) is :ready(found) {
    shares = portions.divide(records, found)
    untold = untold_of(job, found, shares)
    prove untold.is_empty() or untold.has(untold[0])
    is_disputed = shares.any(portion => portion.ruling.verdict is :disputed(_))
  }

  group: Group = if job.is_closed {
    :closed
  } else if needs_securing(job, today) {
    :to_secure
  } else if untold.is_empty() {
    :waiting
  } else {
    :to_tell
  }

  advice = advising.for_form(job.form, today)
  Row {
    number: job.number,
    form: job.form,
    advice,
    group,
    untold,
    is_disputed,
    is_secured: job.is_secured(today),
    has_wires: advice is :secure(_, hazards) and hazards.has(:wires),
  }
}

// From the foreman's "yes" to the list: a danger that no mark covers can't be out of the first
// group.
pub proof fn no_danger_is_buried(
  job: Kept,
  records: [Record],
  reply: Reply,
  hazard: Hazard,
  today: Date,
) {
  require job.form.replies.has(reply) and replies.has_one_for_each_question(job.form.replies)
  require reply.question == :hazard(hazard) and reply.answer == :yes and not job.is_closed
  claim row(job, records, today).group == :to_secure
    or (job.secured is some(mark) and mark.hazards.has(hazard))

  advising.no_report_is_ignored(job.form, reply, hazard, today)
}

// Every screen shows this, so it's counted without dividing any damage.
pub fn count_to_secure(jobs: [Kept], today: Date) -> Int {
  jobs.count(job => not job.is_closed and needs_securing(job, today))
}

pub fn in_group(rows: [Row], group: Group) -> List<Row> {
  claim is_permutation(result, rows.filter(one => one.group == group))
  claim every at in 1..result.size { may_follow(result[at - 1], result[at]) }

  rows.filter(one => one.group == group).sorted_by(one => (one.rank(), one.number))
}

spec fn may_follow(above: Row, below: Row) -> Bool {
  if above.group == :to_secure {
    if above.advice.names(:wires) != below.advice.names(:wires) {
      return above.advice.names(:wires)
    }

    if (above.advice is :secure(_, _)) != (below.advice is :secure(_, _)) {
      return above.advice is :secure(_, _)
    }
  }

  above.number <= below.number
}

fn Row.rank(self) -> Int {
  if @group != :to_secure { return 0 }
  :secure(_, hazards) = @advice else return 2
  if hazards.has(:wires) { 0 } else { 1 }
}
