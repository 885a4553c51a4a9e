// A message for each party, ready to copy.
import icons { Icon }
import widgets/toasts
import ../calendar
import ../job
import ../rules/damage { Damage }
import ../rules/kept { Kept, Telling }
import ../rules/outbox { Message }
import ../rules/parties { Party }
import ../rules/portions { Portion }
import ../shelf
import ../words/english
import ./pins { Pin }

pub view Messages(found: Damage, shares: List<Portion>) {
  live due = if job.kept_job is some(kept) {
    outbox.of_kept(kept, found, shares)
  } else {
    outbox.of_unkept(found, shares)
  }

  <section class="panel messages" aria-labelledby="messages-title" tabindex="-1">
    <h2 id="messages-title">"What to tell them"</h2>
    <div class="letters">
      for message in @due {
        <Letter message={message} shares={shares}/>
      }
    </div>
    if job.kept_job is some(kept) {
      for party in Party.all if not @due.any(message => message.party == party) {
        <StoodDown kept={kept} party={party}/>
      }
    }
  </section>
}

// A stand-down goes once it's told, so this is where its mark can be taken back.
view StoodDown(kept: Kept, party: Party) {
  if kept.last_mark(party) is some(mark) {
    <p class="note stood-down">
      "{party.title} was stood down on {english.date(mark.day)}. "
      <TakeBack number={kept.number} party={party} mark={mark}/>
    </p>
  }
}

// Two presses within half a second are one, and two that are a second apart each count.
const double_press_ms = 750.0

data Press { number: Int, party: Party, at_ms: F64 }

var last_press: Press? = none

// The button stays for the mark before, so the page doesn't drop a double press on it by itself.
fn take_back(number: Int, party: Party, mark: Telling, at_ms: F64) {
  is_repeat = @last_press is some(last)
    and (last.number, last.party) == (number, party)
    and at_ms - last.at_ms < double_press_ms
  @last_press = Press { number, party, at_ms }
  if not is_repeat { shelf.change(number, :take_back_told(party, mark)) }
}

view TakeBack(number: Int, party: Party, mark: Telling) {
  <button
    class="link"
    disabled={job.is_closed}
    aria-label="Take back the mark for {party.title}"
    on.click={take_back(number, party, mark, event.time_stamp)}
  >
    "Take back"
  </button>
}

view Letter(message: Message, shares: List<Portion>) {
  <article class="message tint-{message.party.name}">
    <header>
      <div>
        <h3>{message.party.title}</h3>
        <p class="about">
          for at in message.about {
            <Pin number={at + 1} verdict={shares[at].ruling.verdict}/>
          }
          if message.is_stand_down { <span class="badge warning">"Stand-down"</span> }
          <span class="note">{message.party.phone}</span>
        </p>
      </div>
      <button
        aria-label="Copy the message to {message.party.title}"
        on.click={await copy_out(message.words)}
      >
        <Icon name={icons.clipboard}/>
        "Copy"
      </button>
    </header>
    <p class="letter">{message.words}</p>
    if job.number is some(number) { <ToldMark number={number} message={message}/> }
  </article>
}

view ToldMark(number: Int, message: Message) {
  live party = message.party

  <footer tabindex="-1">
    if message.last is some(mark) {
      <TakeBack number={number} party={@party} mark={mark}/>
      if message.is_stand_down {
        <b class="mark changed">"Not yet stood down"</b>
      } else if message.is_told() {
        <b class="mark told">"Told on {english.date(mark.day)}"</b>
      } else {
        <b class="mark changed" title="Told on {english.date(mark.day)}">"Changed since told"</b>
      }
    }
    if not message.is_told() {
      <button
        disabled={job.is_closed}
        aria-label="Mark told: {@party.title}"
        on.click={shelf.change(number, :mark_told(@party, message.told_on(calendar.today())))}
      >
        "Mark told"
      </button>
    }
  </footer>
}

fn copy_out(letter: Text) {
  if await Clipboard.write(letter) {
    toasts.show("Message copied.", kind: :success)
  } else {
    toasts.show("This browser wouldn't copy it. Select the text and copy it by hand.", kind: :error)
  }
}
