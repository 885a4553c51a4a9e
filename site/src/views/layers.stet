// Every record that lies under the damage, with what it decided or why it was set aside.
import ../county/book
import ../map/patch { Bar }
import ../rules/damage { Damage }
import ../rules/evidence { Exhibit }
import ../rules/portions { Portion }
import ../words/places
import ../words/reasons
import ./pins { Pin }

pub view Layers(found: Damage, shares: List<Portion>) {
  <section class="panel layers" aria-labelledby="layers-title">
    <h2 id="layers-title">"If they argue"</h2>
    <p class="note">
      "These are all the records under the damage. A permit overrides an agreement, and an agreement overrides ownership. "
      "Each bar shows how much of {places.along(found.area.along)} its record covers."
    </p>
    <ul>
      for exhibit in evidence.gather(book.all, found, shares) key exhibit.record.id {
        <Layer exhibit={exhibit} found={found} shares={shares}/>
      }
    </ul>
  </section>
}

view Layer(exhibit: Exhibit, found: Damage, shares: List<Portion>) {
  live record = exhibit.record

  <li class="tint-{@record.party.name}" class.set-aside={exhibit.decides.is_empty()}>
    <div>
      <h3>{reasons.citation(@record)}</h3>
      <p class="note">"{@record.kind.title} · {@record.party.title}"</p>
      if @record.kind is :agreement | :permit {
        <p class="note">
          "For {reasons.work(@record)} on {reasons.side(@record)}, {reasons.term(@record.term)}."
        </p>
      }
    </div>
    <div>
      <div class="track"><Bar whole={found.area.along} part={@record.along} class="extent"/></div>
      <p class="outcome">
        <span>{outcome(exhibit, found)}</span>
        for at in exhibit.decides {
          <Pin number={at + 1} verdict={shares[at].ruling.verdict}/>
        }
      </p>
    </div>
  </li>
}

fn outcome(exhibit: Exhibit, found: Damage) -> Text {
  is_overridden = exhibit.record.standing(found).counts() and exhibit.decides.is_empty()
  if is_overridden { "Is overridden here" } else { reasons.standing(exhibit.record, found) }
}
