// The safety advice, which comes before anything about whose job it is.
import icons { Icon }
import ../rules/safety { Advice }
import ../words/hazards

// In one column the full advice is far down the page, so its headline stays at the top of the
// window. The strip is there for any advice, so that a danger's arrival can't move a field or cover
// one.
pub view WarningStrip(advice: Advice) {
  <p class="strip" class.urgent={advice is :secure(_, _)}>{hazards.headline(advice)}</p>
}

pub view Warning(advice: Advice) {
  <section
    class="safety"
    class.urgent={advice is :secure(_, _)}
    class.calm={advice is :no_danger}
    aria-label="Safety"
    aria-live="polite"
  >
    <span class="sign">
      if advice is :no_danger {
        <Icon name={icons.check}/>
      } else {
        <Icon name={icons.traffic_cone}/>
      }
    </span>
    <div>
      <h2>{hazards.headline(advice)}</h2>
      <p>{hazards.reason(advice)}</p>
      if advice is :secure(_, _) {
        <ol>
          for step in hazards.steps(advice) { <li>{step}</li> }
        </ol>
      }
    </div>
  </section>
}
