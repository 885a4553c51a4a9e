import site
import widgets/tabs
import widgets/toasts
import ./county/examples
import ./job
import ./rules/records { Record }
import ./views/desk { Desk }
import ./views/keeping { Unsaved }
import ./views/record_book { RecordBook }

const config = site.Config { base: "./" }

table Screen  | title: Str {
  desk        | "Settle a job"
  record_book | "Record book"
}

var screen = Screen.desk

fn try_out(record: Record) {
  job.begin(examples.on_record(record, job.today()), "Damage placed on {record.id}.")
  @screen = :desk
  Window.scroll_into_view("top")
}

view Page() {
  <header class="masthead" id="top">
    <h1>"Whose Job Is This Ditch"</h1>
    <p>"A road crew's guide to made-up Harlow County"</p>
    <tabs.Tabs
      id="screens"
      aria-label="Screens"
      items={Screen.all}
      selected={@screen}
      on.select={@screen = value}
    >
      view label(choice) { {choice.title} }
    </tabs.Tabs>
  </header>
  <main>
    <tabs.Panel id="screens">
      match @screen {
        :desk => <Desk/>
        :record_book => <RecordBook on.pick={try_out(value)}/>
      }
    </tabs.Panel>
    <Unsaved/>
  </main>
  <toasts.ToastList/>
}
