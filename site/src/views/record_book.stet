// The whole record book, to search and to try out.
import fields
import extra/data_table { DataTable, column }
import ../county/book
import ../rules/mileposts { Milepost }
import ../rules/records { Record }
import ../words/reasons

pub data Line {
  position: Int,
  record: Text,
  kind: Text,
  party: Text,
  road: Text,
  from: Milepost,
  to: Milepost,
  width: Text,
  terms: Text,
}

pub Line is fields.Fields

fn line_at(position: Int) -> Line {
  record = book.all[position]
  Line {
    position,
    record: reasons.citation(record),
    kind: record.kind.title,
    party: record.party.title,
    road: record.road.title,
    from: mileposts.from_feet(record.along.from),
    to: mileposts.from_feet(record.along.to),
    width: "{record.offsets.from}–{record.offsets.to} ft, {record.road.side_name(record.side)}",
    terms: "For {reasons.work(record)}, {reasons.term(record.term)}",
  }
}

pub view RecordBook(on.pick: Record) {
  live lines = List.filled_by(book.all.size, position => line_at(position))
  live columns = [
    column("record", "Record", cell_class: "wrap"),
    column("kind", "Kind", filter: true),
    column("party", "Responsible", filter: true, cell_class: "wrap"),
    column("road", "Road", filter: true),
    column("from", "From"),
    column("to", "To"),
    column("width", "From center", sortable: false),
    column("terms", "Terms", sortable: false, cell_class: "wrap"),
    data_table.actions_column("Try", width: 80),
  ]
  live table = data_table.table(@lines, line => line.record, @columns)

  <section class="panel" aria-labelledby="book-title">
    <h2 id="book-title">"Harlow County's record book"</h2>
    <p class="note">
      "Every road, name and record here is made up. “Try” puts some damage on a record's ground."
    </p>
    <DataTable table={@table} label="Records">
      view cell(line, field) {
        if field == "actions" {
          <button
            class="small"
            aria-label="Try {line.record}"
            on.click={on.pick(book.all[line.position])}
          >
            "Try"
          </button>
        } else {
          "{@table.cell_text(line, field)}"
        }
      }
    </DataTable>
  </section>
}
