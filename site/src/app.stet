import icons { Icon }
import site
import widgets/dialog
import widgets/tabs
import widgets/toasts
import ./calendar
import ./county/examples
import ./job
import ./rules/records { Record }
import ./rules/roster
import ./shelf
import ./views/desk { Desk }
import ./views/job_list { JobList }
import ./views/keeping { Unsaved }
import ./views/record_book { RecordBook }

const config = site.Config { base: "./" }

// No job is deleted without a yes.
claim before shelf.delete(_) { dialog.confirm returned true }

table Screen  | title: Str {
  desk        | "Settle a job"
  jobs        | "Jobs"
  record_book | "Record book"
}

var screen = Screen.desk

fn try_out(record: Record) {
  job.begin(examples.on_record(record, calendar.today()), "Damage placed on {record.id}.")
  show_desk()
}

fn open_job(number: Int) {
  job.open(number)
  show_desk()
}

fn show_desk() {
  @screen = :desk
  Window.scroll_into_view("top")
}

view Page() {
  live to_secure = roster.count_to_secure(shelf.jobs.values(), calendar.day)

  <header class="masthead" id="top">
    <h1>"Whose Job Is This Ditch"</h1>
    <p>"A road crew's guide to made-up Harlow County"</p>
    <tabs.Tabs
      id="screens"
      aria-label="Screens"
      items={Screen.all}
      selected={@screen}
      on.select={@screen = value}
    >
      view label(choice) {
        {choice.title}
        if choice == :jobs {
          " "
          <span class="to-secure" class.some={@to_secure > 0}>
            <Icon name={icons.traffic_cone}/>"{@to_secure}" <span>" to secure"</span>
          </span>
        }
      }
    </tabs.Tabs>
  </header>
  <main>
    <tabs.Panel id="screens">
      match @screen {
        :desk => <Desk on.open={open_job(value)}/>
        :jobs => <JobList on.open={open_job(value)}/>
        :record_book => <RecordBook on.pick={try_out(value)}/>
      }
    </tabs.Panel>
    <Unsaved/>
  </main>
  <dialog.ConfirmDialog/>
  <toasts.ToastList/>
}
