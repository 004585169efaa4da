import ./calendar
import ./forecast { Forecast, forecast }
import ./money { Pounds, total_sale_value }
import ./season { Season }
import ./species { Weights }
import ./trips { Gear, Ground }
import ./way { Way }

// One ground fished with one gear. None stands for all of them, as the fleet has used them so far.
pub data Pairing { ground: Ground?, gear: Gear? }

pub const rows: List<Ground?> = [none] + Ground.all.map(ground => some(ground))
pub const columns: List<Gear?> = [none] + Gear.all.map(gear => some(gear))

// The pairing takes the place of the way's grounds and gear, and keeps its depths and months.
pub fn Pairing.applied_to(self, way: Way) -> Way {
  Way {
    grounds: Ground.all.filter(ground => ground == @ground),
    gears: Gear.all.filter(gear => gear == @gear),
    depths: way.depths,
    months: way.months,
  }
}

pub data Outcome { pairing: Pairing, outlook: Forecast, uncaught_value: Pounds, is_sound: Bool }

// Forecasts every pairing, row by row.
pub fn compare(season: Season, way: Way, leased: Weights) -> List<Outcome> {
  rows.flat_map(ground => columns.map(gear => outcome(season, way, leased, Pairing {
    ground,
    gear,
  })))
}

fn outcome(season: Season, way: Way, leased: Weights, pairing: Pairing) -> Outcome {
  outlook = forecast(season, pairing.applied_to(way), leased: leased)
  uncaught = outlook.projection?.uncaught else season.remaining.plus(leased)
  is_sound = outlook.projection is some(projection)
    and not outlook.mixture.is_thin()
    and calendar.fits_in_year(season, projection.days)
  Outcome { pairing, outlook, uncaught_value: total_sale_value(uncaught), is_sound }
}

// The pairing that leaves least uncaught, out of those that have enough trips to go by and that
// could be fished before the year's end.
pub fn least_wasteful(outcomes: [Outcome]) -> Outcome? {
  claim (result is none) == not outcomes.any(each => each.is_sound)
  claim if result is some(best) {
    best.is_sound and outcomes.has(best) and every other in outcomes {
      if other.is_sound { best.uncaught_value <= other.uncaught_value }
    }
  }

  outcomes.filter(each => each.is_sound).min_by(each => each.uncaught_value)
}
