// Which job is in hand, and whether it's saved.
import icons { Icon }
import widgets/dialog
import widgets/toasts
import ../calendar
import ../county/book
import ../job
import ../rules/kept { Kept }
import ../rules/parties { Party }
import ../rules/roster { Group }
import ../shelf
import ../words/english

pub view JobBar() {
  <section class="job-bar" id="job-bar" aria-label="The job in hand" tabindex="-1">
    if job.kept_job is some(kept) {
      <Heading kept={kept}/>
    } else {
      <button class="small" on.click={keep()}><Icon name={icons.list_plus}/>"Keep this job"</button>
      <p class="note">
        if job.deleted_number is some(number) {
          "Job {number} is no longer on the list."
        } else {
          "It isn't on the list."
        }
      </p>
    }
  </section>
}

view Heading(kept: Kept) {
  live group = roster.row(kept, book.all, calendar.day).group

  <h2>"Job {kept.number}"</h2>
  <p class="group {@group.name}">{@group.title}</p>
  <span class="end"><JobButtons number={kept.number} group={@group}/></span>
}

pub view JobButtons(number: Int, group: Group) {
  if group == :closed {
    <button class="small" aria-label="Reopen Job {number}" on.click={shelf.change(number, :reopen)}>
      "Reopen"
    </button>
  } else if group == :waiting {
    <button
      class="small"
      aria-label="Close Job {number}"
      on.click={shelf.change(number, :close(calendar.today()))}
    >
      "Close"
    </button>
  }
  <button
    class="small icon"
    aria-label="Delete Job {number}"
    title="Delete"
    on.click={ask_to_delete(number)}
  >
    <Icon name={icons.trash_2}/>
  </button>
}

action ask_to_delete(number: Int) {
  skip if running

  // The question is asked again if another tab has changed what it should say.
  loop {
    detail = what_is_lost(number) else return
    if not await dialog.confirm(
      "Delete Job {number}?",
      detail: detail,
      accept: "Delete",
      is_destructive: true,
    ) {
      return
    }

    if what_is_lost(number) == detail { break }
  }

  if shelf.delete(number) {
    toasts.show("Job {number} deleted.")
  } else {
    toasts.show("The browser couldn't save that, so Job {number} isn't deleted.", kind: :error)
  }
}

fn what_is_lost(number: Int) -> Text? {
  kept = try shelf.newest(number)
  var sentences = List<Text>()
  if roster.needs_securing(kept, calendar.today()) {
    sentences.push("Its site still needs securing.")
  }

  told: List<Text> =
    Party.all.filter(party => kept.last_told(party) is not none).map(party => "{party.title}")
  if not told.is_empty() {
    sentences.push(
      "{english.list(told)} {if told.size == 1 { "has" } else { "have" }} been told of it, and won't be stood down."
    )
  }

  sentences.push("This can't be undone.")
  sentences.join(" ")
}

fn keep() {
  if not job.keep() {
    toasts.show(
      "This job couldn't be saved, so it isn't on the list. The browser's storage may be full.",
      kind: :error,
      duration: 20s,
    )
  }
}

pub view Unsaved() {
  live names = shelf.unsaved.keys().sorted().map(number => "Job {number}")

  if not @names.is_empty() {
    <div class="unsaved" role="alert">
      <p>
        "Your changes to {english.list(@names)} couldn't be saved, and will be lost if this tab is closed. The browser's storage may be full."
      </p>
      <button class="small" on.click={shelf.try_again()}>"Try again"</button>
    </div>
  }
}
