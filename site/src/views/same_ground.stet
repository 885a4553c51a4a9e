// Names the other open jobs that share ground with the one in hand, and offers to add it to one.
import widgets/toasts
import ../calendar
import ../job
import ../rules/additions
import ../rules/advising
import ../rules/same_ground
import ../shelf
import ../words/hazards

pub view SameGround(on.open: Int) {
  live others = same_ground.other_jobs(shelf.jobs.values(), job.form, job.number)

  if not @others.is_empty() {
    <section class="same-ground" aria-labelledby="same-ground-title">
      <h2 id="same-ground-title">
        "Called in twice? This shares ground with {@others.size.with_noun("other open job", "other open jobs")}."
      </h2>
      <ul>
        for other in @others {
          advice = advising.for_form(other.form, calendar.day)
          <li>
            <p>
              "Job {other.number}, {other.form.work.title.lower_ascii()}: "
              <b class.urgent={advice is :secure(_, _)}>{hazards.headline(advice)}</b>
            </p>
            if job.number is none and additions.can_add(other, job.form, calendar.day) {
              <button class="small" on.click={add_to(other.number)}>
                "Add to Job {other.number}"
              </button>
            }
            <button
              class="small"
              aria-label="Open Job {other.number}"
              on.click={on.open(other.number)}
            >
              "Open"
            </button>
          </li>
        }
      </ul>
    </section>
  }
}

fn add_to(number: Int) {
  job.add_to(number) catch refusal {
    why = match refusal {
      :has_changed => "Job {number} has just changed, so this call wasn't added to it."
      :not_saved => "The addition couldn't be saved, so Job {number} is as it was. The browser's storage may be full."
    }

    return toasts.show(why, kind: :error, duration: 20s)
  }

  // The button has gone, and there may be questions to answer again.
  Window.focus("job-bar")
}
