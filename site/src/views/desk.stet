// The screen where a job is settled, with the questions on one side and the answers on the other.
import icons { Icon }
import ../job
import ../map/site_map { SiteMap }
import ../words/english
import ./cones { Cones }
import ./keeping { JobBar }
import ./layers { Layers }
import ./messages { Messages }
import ./questions { Questions }
import ./report { Report }
import ./same_ground { SameGround }
import ./seasons { Seasons }
import ./starts { Starts }
import ./verdicts { Verdicts }
import ./warning { Warning, WarningStrip }

pub view Desk(on.open: Int) {
  <WarningStrip advice={job.advice}/>
  <Starts/>
  <JobBar/>
  <div class="desk">
    <fieldset class="asking" disabled={job.is_closed}>
      <Report/>
      if not job.questions.is_empty() { <Questions/> }
    </fieldset>
    <div class="telling">
      <Warning advice={job.advice}/>
      <SameGround on.open={on.open(value)}/>
      if job.kept_job is some(kept) { <Cones kept={kept} found={job.found}/> }
      <WhoseJob/>
      if job.found is some(found) { <Seasons found={found}/> }
    </div>
    if job.found is some(found) {
      <Messages found={found} shares={job.shares}/>
      <Layers found={found} shares={job.shares}/>
    }
  </div>
}

view WhoseJob() {
  <section class="panel answer" aria-labelledby="answer-title">
    <header>
      <h2 id="answer-title">"Whose job it is"</h2>
      if job.found is some(found) {
        <p class="note">"{found.work.title} on {found.road.title}, {english.date(found.date)}"</p>
        <button class="small wide-only" on.click={Window.print()}>
          <Icon name={icons.printer}/>"Print"
        </button>
      }
    </header>
    <SiteMap road={job.form.road} found={job.found} shares={job.shares}/>
    if job.found is some(found) { <Verdicts found={found} shares={job.shares}/> }
    if job.problem is some(problem) { <p class="empty">"No answer yet. {problem.correction}"</p> }
  </section>
}
