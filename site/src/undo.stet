// The Undo that's offered for ten seconds after a swap or an addition. A new offer ends the last.
import widgets/toasts
import ./job { Hand }
import ./rules/entry { Entry }
import ./rules/parts { Part }
import ./rules/turns { Turn }
import ./shelf

// Another job was put in hand, or several of this one's fields were replaced at once.
pub data Swap { before: Hand, after: Hand, notice: Text }

fn Swap.undo(self) { job.take_up(@before) }

// Undo would throw away what's been done since, and can't change a closed job. It can leave one.
fn Swap.is_stale(self) -> Bool {
  job.hand != @after or (job.is_closed and @before.number == @after.number)
}

// An unkept call was added to a kept job. `before` and `after` are that job's forms, and
// `form_turns` are those that it was left with.
pub data Addition {
  call: Entry,
  number: Int,
  before: Entry,
  after: Entry,
  form_turns: Map<Part, Turn>,
}

fn Addition.undo(self) {
  shelf.change(@number, :undo_addition(@before, @after, @form_turns))
  if shelf.jobs.get(@number)?.form != @before {
    toasts.show(
      "Job {@number} has just changed, so it wasn't put back.",
      kind: :error,
      duration: 20s,
    )
  }

  job.take_up(Hand { number: none, form: @call })
}

// An answer that's pressed again leaves the form as it was, so only the turns show it.
fn Addition.is_stale(self) -> Bool {
  job.hand != Hand { number: @number, form: @after }
    or job.form_turns != @form_turns
    or job.is_closed
}

type Offer = swap(Swap) | addition(Addition)

var last_offer: Offer? = none

// A slide is a run of swaps, and so is a look through the examples. One Undo takes back the run.
pub fn offer_for_swap(take swap: Swap, is_run: Bool) {
  if is_run and show.running and @last_offer is some(:swap(last)) and last.notice == swap.notice {
    swap.before = last.before
  }

  show(:swap(swap), swap.notice)
}

pub fn offer_for_addition(addition: Addition) {
  show(:addition(addition), "Added to Job {addition.number}.")
}

pub fn withdraw() { show.stop() }

action show(offer: Offer, notice: Text) {
  restart if running

  @last_offer = offer
  if not await toasts.show_with_button(notice, "Undo") { return }
  match offer {
    :swap(swap) => swap.undo()
    :addition(addition) => addition.undo()
  }
}

// This hears of other tabs' changes too.
task withdraw_if_stale {
  restart on job.hand, job.is_closed, job.form_turns

  offer = @last_offer else return
  is_stale = match offer {
    :swap(swap) => swap.is_stale()
    :addition(addition) => addition.is_stale()
  }

  if is_stale { withdraw() }
}
