// The screen where a job is settled, with the questions on one side and the answers on the other.
import ../job
import ../map/site_map { SiteMap }
import ./layers { Layers }
import ./messages { Messages }
import ./questions { Questions }
import ./report { Report }
import ./seasons { Seasons }
import ./starts { Starts }
import ./verdicts { Verdicts }
import ./warning { Warning }

pub view Desk() {
  <Starts/>
  <div class="desk">
    <div class="asking">
      <Report/>
      if job.found is some(found) {
        <Questions found={found}/>
        <Seasons found={found}/>
      }
    </div>
    <div class="telling">
      <Warning found={job.found}/>
      <section class="panel" aria-labelledby="answer-title">
        <h2 id="answer-title">"Whose job it is"</h2>
        <SiteMap road={job.form.road} found={job.found} shares={job.shares}/>
        if job.found is some(found) {
          <Verdicts found={found} shares={job.shares}/>
        }
        if job.problem is some(problem) { <p class="empty">"No answer yet. {problem.advice}"</p> }
      </section>
      if job.found is some(found) {
        <Messages found={found} shares={job.shares}/>
        <Layers found={found} shares={job.shares}/>
      }
    </div>
  </div>
}
