// How much of one allowance is left on each day, for the chart of the year.
import ./calendar { day_reached, days_at_sea_left, month_start, today, year_days }
import ./projection { Projection }
import ./season { Season }
import ./species { Species }
import ./trips { months_fished, total_landed }

pub data Point { day: Int, kg: Int }

// What was left at the start of each month, up to today. This is history, so it takes no brush.
pub fn so_far(season: Season, species: Species, first_month: Int) -> List<Point> {
  require 1 <= first_month <= months_fished + 1
  claim result.last() == Point { day: today, kg: season.remaining.kg(species) }
  claim result.size == months_fished + 2 - first_month
  claim every at, point in result {
    point.day == month_start(first_month + at)
      and point.kg + landed_before(first_month + at, season, species)
        == season.allowance.kg(species)
  }

  var points = List<Point>()
  for month in first_month..=months_fished + 1 {
    landed = total_landed(season.trips.filter(trip => trip.month < month))
    points.push(Point {
      day: month_start(month),
      kg: season.allowance.kg(species) - landed.kg(species),
    })
  }

  points
}

spec fn landed_before(month: Int, season: Season, species: Species) -> Int {
  season.trips.filter(trip => trip.month < month).sum(trip => trip.landed.kg(species))
}

// The first day that the boats aren't fishing, which is in the next year if nothing runs out.
pub fn stop_day(season: Season, projection: Projection) -> Int {
  if projection.stopped_by == :year_end { year_days } else { day_reached(season, projection.days) }
}

// There are always three points: today, with any lease added, the day that the boats stop, and the
// year's end. If the boats fish until then, the last two are the same.
pub fn ahead(season: Season, species: Species, projection: Projection) -> List<Point> {
  claim result.size == 3 and result[0].day == today and result[2].day == year_days
  claim result[0].kg == projection.caught.kg(species) + projection.uncaught.kg(species)

  // A line falls to what's left uncaught, and stays there.
  claim result[1].kg == result[2].kg == projection.uncaught.kg(species)
  claim if projection.stopped_by == :year_end {
    result[1] == result[2]
  } else {
    result[1].day == day_reached(season, projection.days)
  }

  // It never runs off the end of the year.
  claim if 0 <= projection.days <= days_at_sea_left(season.trips) {
    today <= result[1].day <= year_days
  }

  (caught, uncaught) = (projection.caught.kg(species), projection.uncaught.kg(species))
  [
    Point { day: today, kg: caught + uncaught },
    Point { day: stop_day(season, projection), kg: uncaught },
    Point { day: year_days, kg: uncaught },
  ]
}

// Moves labels up from the heights that they'd like until they're at least `gap` apart, and then
// back down if that takes any over the top.
pub fn spread_out(wanted: [F64], gap: F64, top: F64) -> List<F64> {
  var placed = List.filled(wanted.size, 0.0), floor = 0.0
  for below, at in List.filled_by(wanted.size, at => at).sorted_by(at => wanted[at]) {
    above = wanted.size - 1 - below
    placed[at] = min(max(wanted[at], floor), top - F64(above) * gap)
    floor = placed[at] + gap
  }

  placed
}
