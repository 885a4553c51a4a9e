// The form that says what the damage is, and where.
import icons { Icon }
import ../calendar
import ../job
import ../rules/damage { Work }
import ../rules/entry { Entry, Field }
import ../rules/ground { Side }
import ../rules/roads { Road }

pub view Report() {
  <section class="panel report" aria-labelledby="report-title">
    <h2 id="report-title">"What did you find, and where?"</h2>
    <WorkChoice/>
    <label>
      "Road"
      <select value={job.form.road} on.change={job.fill_in(Entry { ..job.form, road: value })}>
        for road in Road.all { <option value={road.name}>{road.title}</option> }
      </select>
    </label>
    <Mileposts/>
    <SideChoice/>
    <Offsets/>
    <DateFound/>
  </section>
}

view WorkChoice() {
  <div class="choices two-across" role="radiogroup" aria-label="Kind of damage">
    for work in Work.all {
      <label>
        <input
          type="radio"
          name="work"
          checked={job.form.work == work}
          on.change={job.fill_in(Entry { ..job.form, work })}
        />
        match work {
          :ditch => <Icon name={icons.waves}/>
          :pipe => <Icon name={icons.cylinder}/>
          :tree => <Icon name={icons.tree_deciduous}/>
          :pothole => <Icon name={icons.circle_dashed}/>
        }
        {work.title}
      </label>
    }
  </div>
}

view Mileposts() {
  <div class="pair">
    <NumberField
      field={:from}
      label="From milepost"
      text={job.form.from}
      hint="0 to {job.form.road.end}"
      on.type={job.fill_in(Entry { ..job.form, from: value })}
    />
    <NumberField
      field={:to}
      label="To milepost"
      text={job.form.to}
      hint="Same spot"
      on.type={job.fill_in(Entry { ..job.form, to: value })}
    />
    <Correction fields={[Field.from, Field.to]}/>
  </div>
}

view SideChoice() {
  <div class="choices sides" role="radiogroup" aria-label="Side of the road">
    for side in [Side.left, Side.both, Side.right] {
      <label>
        <input
          type="radio"
          name="side"
          checked={job.form.side == side}
          on.change={job.fill_in(Entry { ..job.form, side })}
        />
        <span>{job.form.road.side_name(side)}</span>
      </label>
    }
  </div>
}

view Offsets() {
  live is_across = job.form.side == :both

  <div class="pair">
    <NumberField
      field={:first_offset}
      label={if @is_across { "Feet {job.form.road.left} of center" } else { "Feet from center" }}
      text={job.form.first_offset}
      hint="0 to {roads.max_offset}"
      on.type={job.fill_in(Entry { ..job.form, first_offset: value })}
    />
    <NumberField
      field={:second_offset}
      label={if @is_across { "Feet {job.form.road.right} of center" } else { "Out to (feet)" }}
      text={job.form.second_offset}
      hint={if @is_across { "0 to {roads.max_offset}" } else { "Same spot" }}
      on.type={job.fill_in(Entry { ..job.form, second_offset: value })}
    />
    <Correction fields={[Field.first_offset, Field.second_offset]}/>
  </div>
}

view DateFound() {
  <div class="pair date">
    <label>
      "Date found"
      <input
        type="date"
        aria-invalid={job.problem?.field == Field.date and job.form.date is not none}
        value={job.form.date}
        on.change={job.fill_in(Entry { ..job.form, date: value })}
      />
    </label>
    <button on.click={job.fill_in(Entry { ..job.form, date: calendar.today() })}>"Today"</button>
    <Correction fields={[Field.date]}/>
  </div>
}

view NumberField(field: Field, label: Str, text: Str, hint: Str, on.type: Text) {
  // A field that's still empty isn't a mistake.
  live is_wrong = job.problem?.field == field and not text.is_blank()

  <label>
    {label}
    <input
      inputmode="decimal"
      autocomplete="off"
      id="field-{field.name}"
      placeholder={hint}
      aria-invalid={@is_wrong}
      value={text}
      on.input={on.type(value)}
    />
  </label>
}

view Correction(fields: [Field]) {
  if job.problem is some(problem) and fields.has(problem.field) {
    <p class="correction" role="status">{problem.correction}</p>
  }
}
