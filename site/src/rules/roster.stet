// The list of jobs: which group each is in, and in what order.
import time { Date }
import ./entry { Entry }
import ./kept { Kept }
import ./outbox
import ./parties { Party }
import ./portions
import ./records { Record }
import ./safety { Advice }

pub table Group | title: Str {
  to_secure     | "Secure the site"
  to_tell       | "Someone to tell"
  waiting       | "Waiting"
  closed        | "Closed"
}

pub data Row {
  key number: Int,
  form: Entry,
  advice: Advice,
  group: Group,
  untold: List<Party>,
  is_disputed: Bool,
}

pub fn needs_securing(job: Kept, today: Date) -> Bool {
  job.form.advice(today) is not :no_danger and not job.is_secured(today)
}

pub fn row(job: Kept, records: [Record], today: Date) -> Row {
  var untold = List<Party>(), is_disputed = false
  if job.form.read(today) is :ready(found) {
    shares = portions.divide(records, found)
    due = outbox.messages(job, found, shares)
    untold = due.filter(message => not message.is_told()).map(message => message.party)
    is_disputed = shares.any(portion => portion.ruling.verdict is :disputed(_))
  }

  group: Group = if job.is_closed {
    :closed
  } else if needs_securing(job, today) {
    :to_secure
  } else if untold.is_empty() {
    :waiting
  } else {
    :to_tell
  }

  Row { number: job.number, form: job.form, advice: job.form.advice(today), group, untold, is_disputed }
}

// Every screen shows this, so it's counted without dividing any damage.
pub fn count_to_secure(jobs: [Kept], today: Date) -> Int {
  jobs.count(job => not job.is_closed and needs_securing(job, today))
}

pub fn in_group(rows: [Row], group: Group) -> List<Row> {
  rows.filter(one => one.group == group).sorted_by(one => (one.rank(), one.number))
}

fn Row.rank(self) -> Int {
  if @group != :to_secure { return 0 }
  :secure(_, hazards) = @advice else return 2
  if hazards.has(:wires) { 0 } else { 1 }
}
