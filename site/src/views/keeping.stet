// Which job is in hand, and whether it's saved.
import icons { Icon }
import widgets/toasts
import ../county/book
import ../job
import ../rules/kept { Kept }
import ../rules/roster { Group }
import ../shelf
import ../words/english

pub view JobBar() {
  <section class="job-bar" aria-label="The job in hand" tabindex="-1">
    if job.kept_job is some(kept) {
      <Heading kept={kept}/>
    } else {
      <button class="small" on.click={keep()}><Icon name={icons.list_plus}/>"Keep this job"</button>
      <p class="note">"It isn't on the list."</p>
    }
  </section>
}

view Heading(kept: Kept) {
  live group = roster.row(kept, book.all, job.calendar_day).group

  <h2>"Job {kept.number}"</h2>
  <p class="group {@group.name}">{@group.title}</p>
  <span class="end"><JobButtons number={kept.number} group={@group}/></span>
}

pub view JobButtons(number: Int, group: Group) {
  if group == :closed {
    <button class="small" aria-label="Reopen Job {number}" on.click={shelf.change(number, :reopen)}>
      "Reopen"
    </button>
  } else if group == :waiting {
    <button
      class="small"
      aria-label="Close Job {number}"
      on.click={shelf.change(number, :close(job.today()))}
    >
      "Close"
    </button>
  }
}

fn keep() {
  if not job.keep() {
    toasts.show(
      "This job couldn't be saved, so it isn't on the list. The browser's storage may be full.",
      kind: :error,
      duration: 20s,
    )
  }
}

pub view Unsaved() {
  live names = shelf.unsaved.keys().sorted().map(number => "Job {number}")

  if not @names.is_empty() {
    <div class="unsaved" role="alert">
      <p>
        "Your changes to {english.list(@names)} couldn't be saved, and will be lost if this tab is closed. The browser's storage may be full."
      </p>
      <button class="small" on.click={shelf.try_again()}>"Try again"</button>
    </div>
  }
}
