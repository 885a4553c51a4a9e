// Adding a second call to the kept job that it belongs to.
import time { Date }
import ./entry { Entry }
import ./kept { Kept }
import ./twins

pub fn can_add(job: Kept, call: Entry, today: Date) -> Bool {
  not job.is_closed
    and job.form.work == call.work
    and job.form.read(today) is :ready(_)
    and call.read(today) is :ready(_)
    and twins.share_ground(job.form, call)
}

// Returns the job with the call added, or none if it can't be.
pub fn added(job: Kept, call: Entry, today: Date) -> Kept? {
  if not can_add(job, call, today) { return none }
  Kept { ..job, form: try job.form.stretched_over(call) }
}
