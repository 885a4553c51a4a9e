// Other open jobs on the same ground, which may have been called in twice.
import ./entry { Entry }
import ./ground { Foot }
import ./kept { Kept }

// `number` is the form's own job, if that's kept. Ground is known even while a date is wrong.
pub fn other_jobs(jobs: [Kept], form: Entry, number: Int?) -> List<Kept> {
  claim every job in result { jobs.has(job) }
  claim every job in jobs {
    result.has(job)
      == (job.number != number
        and not job.is_closed
        and job.form.road == form.road
        and job.form.area() is some(its)
        and form.area() is some(ours)
        and any foot: Foot { its.has(foot) and ours.has(foot) })
  }

  jobs
    .filter(job => job.number != number and not job.is_closed and share_ground(job.form, form))
    .sorted_by(job => job.number)
}

fn share_ground(one: Entry, other: Entry) -> Bool {
  one.road == other.road
    and one.area() is some(first)
    and other.area() is some(second)
    and first.overlaps(second)
}
