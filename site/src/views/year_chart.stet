import ../rules/calendar { month_start, today, year_days }
import ../rules/projection { Projection }
import ../rules/season { Season }
import ../rules/species { Species }
import ../rules/timeline { Point }
import ../words { percent }

// The chart leaves out the first half of the year, to give the projection more room.
const first_month = 7
const level_gap = 20
const label_gap = 8.0

// The chart is 100 units each way, and is stretched to fit. Its text is HTML, which doesn't
// stretch.
fn across(day: Int) -> F64 {
  percent(day - month_start(first_month), year_days - month_start(first_month))
}

fn up(kg: Int, allowance: Int, top: Int) -> F64 { percent(kg * 100, allowance * top) }

// The percentage of each allowance that the chart goes up to. Only a raised allowance needs more
// than 60.
fn top_percent(season: Season, projection: Projection) -> Int {
  var top = 60
  for species in Species.all {
    for point in timeline.so_far(season, species, first_month)
        + timeline.ahead(season, species, projection) {
      top = max(
        top,
        (point.kg * 100).ceil_div(season.allowance.kg(species) * level_gap) * level_gap,
      )
    }
  }

  top
}

fn path_through(points: [Point], allowance: Int, top: Int) -> Text {
  "M" + points.map(point => "{across(point.day)} {up(point.kg, allowance, top)}").join("L")
}

pub view YearChart(season: Season, projection: Projection) {
  live stop_day = timeline.stop_day(season, projection)
  live top = top_percent(season, projection)

  <figure id="year">
    <figcaption>
      <h3>"How much of each allowance is left"</h3>
      <span class="key">"At the fleet's pace so far"</span>
    </figcaption>
    <div
      class="plot"
      role="img"
      aria-label="Each allowance falls until {words.ending(projection.exhausted)}"
    >
      <div class="zone past" style.width="{across(today)}%"><span>"Landed"</span></div>
      if projection.stopped_by is :allowance(species) {
        <div class="zone tied-up species-{species.name}" style.left="{across(@stop_day)}%">
          <span>"Tied up for {words.count(year_days - @stop_day, "day")}"</span>
        </div>
      }
      <Scales top={@top}/>
      <svg viewBox="0 0 100 100" preserveAspectRatio="none">
        for species in Species.all {
          <Line season={season} species={species} projection={projection} top={@top}/>
        }
      </svg>
      <Names season={season} projection={projection} top={@top}/>
    </div>
  </figure>
}

view Scales(top: Int) {
  for level in 0..=top by level_gap {
    <div class="level" style.bottom="{percent(level, top)}%"><span>"{level}%"</span></div>
  }
  for month in first_month..=12 {
    <span class="month" style.left="{across(month_start(month))}%">
      {calendar.short_month_name(month)}
    </span>
  }
}

view Line(season: Season, species: Species, projection: Projection, top: Int) {
  live allowance = season.allowance.kg(species)
  live past = timeline.so_far(season, species, first_month)
  live ahead = timeline.ahead(season, species, projection)

  <g class="species-{species.name}" class.stops={projection.exhausted.has(species)}>
    <path class="so-far" d={path_through(@past, @allowance, top)}/>
    // This starts from the end of the past, so that a lease shows as a step up.
    <path class="ahead" d={path_through(@past[@past.size - 1..] + @ahead[..2], @allowance, top)}/>
    <path class="idle" d={path_through(@ahead[1..], @allowance, top)}/>
  </g>
}

view Names(season: Season, projection: Projection, top: Int) {
  live ends = Species.all.map(species => {
    up(timeline.ahead(season, species, projection)[2].kg, season.allowance.kg(species), top)
  })

  for at, height in timeline.spread_out(@ends, label_gap, 100.0) key at {
    species = Species.all[at]
    <span class="name species-{species.name}" style.bottom="{height}%">{species.label}</span>
  }
}
