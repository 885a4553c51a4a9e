// The whole road on one line, with a slider that moves the damage along it.
import ../county/book
import ../job
import ../rules/damage { Damage }
import ../rules/mileposts { Milepost }
import ../rules/placing
import ./patch { Bar }

pub view Locator(found: Damage) {
  live start = mileposts.from_feet(found.area.along.from)

  <div class="locator">
    <span class="note">"Slide along"</span>
    <div class="line">
      for record in book.all if record.road == found.road and record.kind != :deed {
        <Bar
          whole={found.road.end_to_end()}
          part={record.along}
          class="{record.kind.name} tint-{record.party.name}"
        />
      }
      <input
        type="range"
        aria-label="Slide along the road"
        aria-valuetext="Milepost {@start}"
        disabled={job.is_closed}
        min="0"
        max={found.road.end.units}
        value={@start.units}
        on.input={job.swap_in(
          placing.slid_to(job.form, Milepost.units(value)),
          "Damage moved.",
          is_run: true,
        )}
      />
    </div>
    <span class="note">"MP {found.road.end}"</span>
  </div>
}
