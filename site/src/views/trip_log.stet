import fields
import extra/data_table { Column, Query, column }
import ../rules/calendar
import ../rules/species { Species, Weights }
import ../rules/trips { Trip }
import ../words

data Entry {
  id: Int,
  home: Text,
  boat: Text,
  ground: Text,
  gear: Text,
  depth: Int,
  days: Int,
  landed: Weights,
  total: Int,
}

Entry is fields.Fields

fn entry(trip: Trip) -> Entry {
  Entry {
    id: trip.id,
    home: "{trip.day} {calendar.short_month_name(trip.month)}",
    boat: trip.boat,
    ground: trip.ground.label,
    gear: trip.gear.label,
    depth: trip.depth_meters,
    days: trip.days,
    landed: trip.landed,
    total: trip.landed.total(),
  }
}

fn all_columns() -> List<Column> {
  // Trips are numbered by date, so the first column shows the date and sorts by the number.
  details: List<Column> = [
    column("id", "Home on"),
    column("boat", "Boat"),
    column("ground", "Ground"),
    column("gear", "Gear"),
    column("depth", "Depth, m"),
    column("days", "Days"),
    column("total", "Total"),
  ]
  details + Species.all.map(species => column("landed.{species.name}", species.label))
}

pub view TripLog(trips: [Trip]) {
  var query = Query { page_size: 10 }
  live table = data_table.table(
    trips.map(entry),
    row => "{row.id}",
    all_columns(),
    @query,
    default_sort: "-id",
    on.query: @query = value,
  )

  <section class="panel full-width" id="trips" aria-label="Trips">
    <header class="heading">
      <hgroup>
        <h2>"The {words.count(trips.size, "trip")} that you've brushed"</h2>
        <p>
          "Catches are in kilograms. A trip that caught nothing still counts for its days at sea."
        </p>
      </hgroup>
    </header>
    <data_table.Table
      table={@table}
      label="Brushed trips"
      cards={false}
      class="pin-first"
      empty="No trip matches all that you've picked."
    >
      view cell(row, field) {
        match field {
          "id" => "{row.home}"
          "total" if row.total == 0 => <span class="badge warning">"Nothing"</span>
          else => "{words.with_commas(@table.cell_text(row, field))}"
        }
      }
    </data_table.Table>
    <data_table.Footer table={@table}/>
  </section>
}
