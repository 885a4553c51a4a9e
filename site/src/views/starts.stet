// Ways to begin: with an empty form, or with one of the example calls.
import icons { Icon }
import ../calendar
import ../county/examples { Example }
import ../job
import ../rules/entry { Entry }

pub view Starts() {
  <div class="starts">
    <button class="primary small" on.click={start_afresh()}>
      <Icon name={icons.plus}/>"New job"
    </button>
    <span class="note">"or try"</span>
    for example in Example.all {
      <button
        class="small example"
        on.click={job.begin(example.entry(calendar.today()), "Example loaded.", is_run: true)}
      >
        {example.title}
      </button>
    }
  </div>
}

fn start_afresh() {
  job.begin(Entry { road: job.form.road, date: calendar.today() }, "Form cleared.")
  Window.focus("field-from")
}
