import site
import widgets/toasts
import ./job
import ./map/site_map { SiteMap }
import ./views/layers { Layers }
import ./views/messages { Messages }
import ./views/questions { Questions }
import ./views/report { Report }
import ./views/seasons { Seasons }
import ./views/starts { Starts }
import ./views/verdicts { Verdicts }
import ./views/warning { Warning }

const config = site.Config { base: "./" }

view Page() {
  <header class="masthead">
    <h1>"Whose Job Is This Ditch"</h1>
    <p>"A road crew's guide to made-up Harlow County"</p>
  </header>
  <main>
    <Starts/>
    <div class="desk">
      <div class="asking">
        <Report/>
        if job.found is some(found) {
          <Questions found={found}/>
          <Seasons found={found}/>
        }
      </div>
      <div class="telling">
        <Warning found={job.found}/>
        <section class="panel" aria-labelledby="answer-title">
          <h2 id="answer-title">"Whose job it is"</h2>
          <SiteMap road={job.form.road} found={job.found} shares={job.shares}/>
          if job.found is some(found) {
            <Verdicts found={found} shares={job.shares}/>
          }
          if job.problem is some(problem) { <p class="empty">"No answer yet. {problem.advice}"</p> }
        </section>
        if job.found is some(found) {
          <Messages found={found} shares={job.shares}/>
          <Layers found={found} shares={job.shares}/>
        }
      </div>
    </div>
  </main>
  <toasts.ToastList/>
}
