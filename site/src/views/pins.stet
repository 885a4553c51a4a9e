// A portion has the same number and color wherever it appears. The colors are in style.css.
import ../rules/ruling { Verdict }

pub fn tint(verdict: Verdict) -> Literal {
  if verdict is :assigned(party) { party.name } else { "disputed" }
}

pub view Pin(number: Int, verdict: Verdict) {
  <span class="pin tint-{tint(verdict)}">"{number}"</span>
}
