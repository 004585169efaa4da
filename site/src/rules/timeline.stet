// How much of one allowance is left on each day, for the chart of the year.
import ./calendar { day_reached, month_start, today, year_days }
import ./projection { Projection }
import ./season { Season }
import ./species { Species }
import ./trips { months_fished, total_landed }

pub data Point { day: Int, kg: Int }

// What was left at the start of each month, up to today. This is history, so it takes no brush.
pub fn so_far(season: Season, species: Species, first_month: Int) -> List<Point> {
  require 1 <= first_month <= months_fished + 1
  claim result.last() == Point { day: today, kg: season.remaining.kg(species) }
  claim result.size == months_fished + 2 - first_month
  claim every at, point in result {
    point.day == month_start(first_month + at)
      and point.kg + landed_before(first_month + at, season, species)
        == season.allowance.kg(species)
  }

  var points = List<Point>()
  for month in first_month..=months_fished + 1 {
    landed = total_landed(season.trips.filter(trip => trip.month < month))
    points.push(Point {
      day: month_start(month),
      kg: season.allowance.kg(species) - landed.kg(species),
    })
  }

  points
}

spec fn landed_before(month: Int, season: Season, species: Species) -> Int {
  season.trips.filter(trip => trip.month < month).sum(trip => trip.landed.kg(species))
}

// There are always three points: today, with any lease added, the day that the boats stop, and the
// year's end. If the boats are still fishing then, the last two are the same.
pub fn ahead(season: Season, species: Species, projection: Projection) -> List<Point> {
  claim result.size == 3 and result[0].day == today and result[2].day == year_days
  claim result[0].kg == projection.caught.kg(species) + projection.uncaught.kg(species)

  // A line never rises, and never falls below what's left uncaught.
  claim result[0].kg >= result[1].kg
    and result[1].kg == result[2].kg >= projection.uncaught.kg(species)
  claim if day_reached(season, projection.days) < year_days {
    result[1]
      == Point { day: day_reached(season, projection.days), kg: projection.uncaught.kg(species) }
  }

  // If the boats are still fishing at the year's end, they've landed 122 days' share of the catch.
  spec days_needed = day_reached(season, projection.days) - 243
  claim if days_needed >= 122 {
    result[1] == result[2]
      and (result[0].kg - result[2].kg) * days_needed
        <= projection.caught.kg(species) * 122
        < (result[0].kg - result[2].kg + 1) * days_needed
  }

  (caught, uncaught) = (projection.caught.kg(species), projection.uncaught.kg(species))
  start = Point { day: today, kg: caught + uncaught }
  stop_day = day_reached(season, projection.days)
  if stop_day < year_days {
    return [start, Point { day: stop_day, kg: uncaught }, Point { day: year_days, kg: uncaught }]
  }

  end = Point { day: year_days, kg: start.kg - caught * (year_days - today) / (stop_day - today) }
  [start, end, end]
}

// Moves labels up from the heights that they'd like until they're at least `gap` apart.
pub fn spread_out(wanted: [F64], gap: F64) -> List<F64> {
  var placed = List.filled(wanted.size, 0.0), floor = 0.0
  for at in List.filled_by(wanted.size, at => at).sorted_by(at => wanted[at]) {
    placed[at] = max(wanted[at], floor)
    floor = placed[at] + gap
  }

  placed
}
