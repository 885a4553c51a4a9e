// A message for each party, ready to copy.
import icons { Icon }
import widgets/toasts
import ../job
import ../rules/damage { Damage }
import ../rules/notices { Notice }
import ../rules/portions { Portion }
import ../words/letters
import ./marks { Pin }

pub view Messages(found: Damage, shares: List<Portion>) {
  <section class="panel messages" aria-labelledby="messages-title">
    <h2 id="messages-title">"What to tell them"</h2>
    <div class="letters">
      for notice in notices.for_damage(found, shares) {
        <Message notice={notice} found={found} shares={shares}/>
      }
    </div>
  </section>
}

view Message(notice: Notice, found: Damage, shares: List<Portion>) {
  live letter = letters.write(notice, found, shares, number: job.number)

  <article class="message tint-{notice.party.name}">
    <header>
      <div>
        <h3>{notice.party.title}</h3>
        <p class="about">
          for at in (notice.assigned + notice.disputed).sorted() {
            <Pin number={at + 1} verdict={shares[at].ruling.verdict}/>
          }
          <span class="note">{notice.party.phone}</span>
        </p>
      </div>
      <button
        aria-label="Copy the message to {notice.party.title}"
        on.click={await copy_out(@letter)}
      >
        <Icon name={icons.clipboard}/>
        "Copy"
      </button>
    </header>
    <p class="letter">{@letter}</p>
  </article>
}

fn copy_out(letter: Text) {
  if await Clipboard.write(letter) {
    toasts.show("Message copied.", kind: :success)
  } else {
    toasts.show("This browser wouldn't copy it. Select the text and copy it by hand.", kind: :error)
  }
}
