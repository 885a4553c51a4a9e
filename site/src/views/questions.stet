// The follow-ups, which change with the kind of damage and the records that it lies on.
import ../job
import ../rules/damage { Answer, Question }
import ../words/hazards

table label(answer: Answer) -> Str {
  :yes    => "Yes"
  :no     => "No"
  :unsure => "Not sure"
}

pub view Questions() {
  <section class="panel questions" aria-labelledby="questions-title">
    <h2 id="questions-title">"What does it touch?"</h2>
    for at, question in job.questions key hazards.ask(question) {
      <Ask number={at} question={question} given={job.answers.get(question) else :unsure}/>
    }
  </section>
}

view Ask(number: Int, question: Question, given: Answer) {
  <div class="question" role="radiogroup" aria-label={hazards.ask(question)}>
    <p>{hazards.ask(question)}</p>
    <div class="choices">
      for answer in Answer.all {
        <label class={answer.name}>
          // A question starts at "Not sure", so a press on that is a click but no change.
          <input
            type="radio"
            name="question-{number}"
            checked={given == answer}
            on.click={job.answer(question, answer)}
          />
          {label(answer)}
        </label>
      }
    </div>
    // The full advice may have been scrolled out of sight.
    if question is :hazard(hazard) and given == :yes {
      <div class="precaution"><b>"Secure the site first. "</b>{hazards.precaution(hazard)}</div>
    }
  </div>
}
