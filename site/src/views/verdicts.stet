// The list of portions, with who is responsible for each and why.
import ../rules/damage { Damage }
import ../rules/portions { Portion }
import ../words/places
import ../words/reasons
import ./pins { Pin }

pub view Verdicts(found: Damage, shares: [Portion]) {
  <ol class="verdicts" aria-label="Portions">
    for at, portion in shares key at {
      <li>
        <Pin number={at + 1} verdict={portion.ruling.verdict}/>
        <div>
          <h3>{reasons.who(portion.ruling)}</h3>
          <p class="why">{reasons.why(portion.ruling, found)}</p>
        </div>
        <p class="place">
          <b>"{places.along(portion.area.along)} · {places.size(portion.area)}"</b>
          <span>{places.across(found.road, portion.area)}</span>
        </p>
      </li>
    }
  </ol>
}
