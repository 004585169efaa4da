import ../rules/calendar { month_start, today, year_days }
import ../rules/projection { Projection }
import ../rules/season { Season }
import ../rules/species { Species }
import ../rules/timeline { Point }
import ../words { percent }

// The chart leaves out the first half of the year, to give the projection more room.
const first_month = 7
const top_percent = 60
const label_gap = 8.0

// The chart is 100 units each way, and is stretched to fit. Its text is HTML, which doesn't
// stretch.
fn across(day: Int) -> F64 {
  percent(day - month_start(first_month), year_days - month_start(first_month))
}

fn up(kg: Int, allowance: Int) -> F64 { percent(kg * 100, allowance * top_percent) }

fn path_through(points: [Point], allowance: Int) -> Text {
  "M" + points.map(point => "{across(point.day)} {up(point.kg, allowance)}").join("L")
}

pub view YearChart(season: Season, projection: Projection) {
  live stop_day = timeline.stop_day(season, projection)

  <figure id="year">
    <figcaption>
      <h3>"How much of each allowance is left"</h3>
      <span class="key">"At the fleet's pace so far"</span>
    </figcaption>
    <div
      class="plot"
      role="img"
      aria-label="Each allowance falls until {words.ending(projection.exhausted)}"
    >
      <div class="zone past" style.width="{across(today)}%"><span>"Landed"</span></div>
      if projection.stopped_by is :allowance(species) {
        <div class="zone tied-up species-{species.name}" style.left="{across(@stop_day)}%">
          <span>"Tied up for {words.count(year_days - @stop_day, "day")}"</span>
        </div>
      }
      <Scales/>
      <svg viewBox="0 0 100 100" preserveAspectRatio="none">
        for species in Species.all {
          <Line season={season} species={species} projection={projection}/>
        }
      </svg>
      <Names season={season} projection={projection}/>
    </div>
  </figure>
}

view Scales() {
  for level in 0..=top_percent by 20 {
    <div class="level" style.bottom="{percent(level, top_percent)}%"><span>"{level}%"</span></div>
  }
  for month in first_month..=12 {
    <span class="month" style.left="{across(month_start(month))}%">
      {calendar.short_month_name(month)}
    </span>
  }
}

view Line(season: Season, species: Species, projection: Projection) {
  live allowance = season.allowance.kg(species)
  live past = timeline.so_far(season, species, first_month)
  live ahead = timeline.ahead(season, species, projection)

  <g class="species-{species.name}" class.stops={projection.exhausted.has(species)}>
    <path class="so-far" d={path_through(@past, @allowance)}/>
    // This starts from the end of the past, so that a lease shows as a step up.
    <path class="ahead" d={path_through(@past[@past.size - 1..] + @ahead[..2], @allowance)}/>
    <path class="idle" d={path_through(@ahead[1..], @allowance)}/>
  </g>
}

view Names(season: Season, projection: Projection) {
  live ends = Species.all.map(species => {
    up(timeline.ahead(season, species, projection)[2].kg, season.allowance.kg(species))
  })

  for at, height in timeline.spread_out(@ends, label_gap) key at {
    species = Species.all[at]
    <span class="name species-{species.name}" style.bottom="{height}%">{species.label}</span>
  }
}
