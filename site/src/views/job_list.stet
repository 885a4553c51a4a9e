// The screen that lists the kept jobs.
import fields
import icons { Icon }
import time { Date }
import extra/data_table { column }
import ../calendar
import ../county/book
import ../rules/roster { Group, Row }
import ../shelf
import ../words/english
import ../words/hazards
import ../words/places
import ./keeping { JobButtons }

pub data Line {
  number: Int,
  job: Text,
  road: Text,
  mileposts: Text,
  found: Text,
  advice: Text,
  is_urgent: Bool,
  untold: Text,
  is_disputed: Bool,
  is_secured: Bool,
  has_wires: Bool,
  problem: Text,
}

pub Line is fields.Fields

fn line_for(row: Row, today: Date) -> Line {
  form = row.form
  Line {
    number: row.number,
    job: "Job {row.number}: {form.work.title}",
    road: form.road.title,
    mileposts: places.as_entered(form),
    found: form.date.map(english.date) else "No date",
    advice: hazards.headline(row.advice),
    is_urgent: row.advice is :secure(_, _),
    untold: row.untold.map(party => "{party.short}").join(", "),
    is_disputed: row.is_disputed,
    is_secured: row.is_secured,
    has_wires: row.has_wires,
    problem: if form.read(today) is :unfinished(problem) { problem.correction } else { "" },
  }
}

pub view JobList(on.open: Int) {
  live rows = shelf.jobs.values().map(kept => roster.row(kept, book.all, calendar.day))

  <div class="job-list">
    for number in shelf.unreadable {
      <p class="alert danger">
        "Job {number} is saved, but this version of the page can't read it."
      </p>
    }
    if @rows.is_empty() {
      <p class="panel">"No jobs are kept yet. Settle a job, and press “Keep this job”."</p>
    } else {
      for group in Group.all {
        <Listing group={group} rows={roster.in_group(@rows, group)} on.open={on.open(value)}/>
      }
    }
  </div>
}

view Listing(group: Group, rows: List<Row>, on.open: Int) {
  live lines = rows.map(row => line_for(row, calendar.day))
  live columns = [
    column("job", "Job", sortable: false, cell_class: "wrap"),
    column("road", "Where", sortable: false, cell_class: "wrap"),
    column("found", "Found", sortable: false),
    column("advice", "Advice", sortable: false, cell_class: "wrap"),
    column("untold", "To be told", sortable: false, cell_class: "wrap"),
    data_table.actions_column("Actions", width: 190),
  ]
  live table = data_table.table(@lines, line => "{line.number}", @columns)

  <section class="panel {group.name}" aria-label={group.title} tabindex="-1">
    <h2>{group.title} " " <span class="note">"({rows.size})"</span></h2>
    if not rows.is_empty() {
      <data_table.Table table={@table} label={group.title}>
        view cell(line, field) {
          <Cell line={line} group={group} field={field} on.open={on.open(line.number)}/>
        }
      </data_table.Table>
      // A long group that fits one page still needs the choice of page size.
      if @table.page_count > 1 or rows.size > data_table.Query {}.page_size {
        <data_table.Footer table={@table} label="Pages of {group.title}"/>
      }
    }
  </section>
}

view Cell(line: Line, group: Group, field: Str, on.open) {
  match field {
    "job" => {
      <b class="title">{line.job}</b>
      if line.has_wires {
        " " <span class="badge wires"><Icon name={icons.zap}/>"Wires"</span>
      }
      if line.is_secured { " " <span class="badge success">"Secured"</span> }
      if line.is_disputed { " " <span class="badge danger">"Disputed"</span> }
    }
    "road" => <span>"{line.road}, " <span class="mileposts">{line.mileposts}</span></span>
    "found" => "{line.found}"
    "advice" => <span class="advice" class.urgent={line.is_urgent}>{line.advice}</span>
    "untold" => if not line.problem.is_empty() {
      <span class="note">"Unfinished. {line.problem}"</span>
    } else {
      <span class="untold">
        if line.untold.is_empty() { "Nobody" } else { "{line.untold}" }
      </span>
    }
    else => <span class="buttons">
      <button class="small" aria-label="Open Job {line.number}" on.click={on.open()}>"Open"</button>
      <JobButtons number={line.number} group={group}/>
    </span>
  }
}
