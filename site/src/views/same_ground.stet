// Names the other open jobs that share ground with the one in hand.
import ../job
import ../rules/twins
import ../shelf
import ../words/hazards

pub view SameGround(on.open: Int) {
  live others = twins.among(shelf.jobs.values(), job.form, job.number)

  if not @others.is_empty() {
    <section class="same-ground" aria-labelledby="same-ground-title">
      <h2 id="same-ground-title">
        "Called in twice? This shares ground with {@others.size.with_noun("other open job", "other open jobs")}."
      </h2>
      <ul>
        for other in @others {
          advice = other.form.advice(job.calendar_day)
          <li>
            <p>
              "Job {other.number}, {other.form.work.title.lower_ascii()}: "
              <b class.urgent={advice is :secure(_, _)}>{hazards.headline(advice)}</b>
            </p>
            <button
              class="small"
              aria-label="Open Job {other.number}"
              on.click={on.open(other.number)}
            >
              "Open"
            </button>
          </li>
        }
      </ul>
    </section>
  }
}
