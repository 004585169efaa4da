import ./forecast { Forecast, forecast }
import ./money { Pounds, more_fish_sells_for_no_less, total_sale_value }
import ./season { Season }
import ./species { Species, Weights }
import ./trips { Gear, Ground, Trip }
import ./way { Way, is_brushed }

// One ground fished with one gear. None stands for all of them, as the fleet has used them so far.
pub data Pairing { ground: Ground?, gear: Gear? }

pub const rows: List<Ground?> = [none] + Ground.all.map(ground => some(ground))
pub const columns: List<Gear?> = [none] + Gear.all.map(gear => some(gear))

// The pairing takes the place of the way's grounds and gear, and keeps its depths and months.
pub fn Pairing.applied_to(self, way: Way) -> Way {
  claim every trip: Trip {
    is_brushed(result, trip)
      == ((@ground is none or @ground == trip.ground)
        and (@gear is none or @gear == trip.gear)
        and is_brushed(Way { depths: way.depths, months: way.months }, trip))
  }

  Way {
    grounds: Ground.all.filter(ground => ground == @ground),
    gears: Gear.all.filter(gear => gear == @gear),
    depths: way.depths,
    months: way.months,
  }
}

pub data Outcome { pairing: Pairing, outlook: Forecast, uncaught_value: Pounds, is_sound: Bool }

// A tile has its own pairing's forecast, and values what that leaves. It counts if it has five
// trips to go by.
spec fn is_right(tile: Outcome, season: Season, way: Way, leased: Weights) -> Bool {
  tile.outlook == forecast(season, tile.pairing.applied_to(way), leased: leased)
    and if tile.outlook.projection is some(projection) {
      total_sale_value(projection.uncaught) returns _
        and tile.uncaught_value == total_sale_value(projection.uncaught)
        and tile.is_sound == (tile.outlook.mixture.trips >= 5)
        and every species: Species {
          projection.caught.kg(species) + projection.uncaught.kg(species)
            == season.remaining.kg(species) + leased.kg(species)
        }
    } else {
      not tile.is_sound
    }
}

// Forecasts every pairing, row by row.
pub fn compare(season: Season, way: Way, leased: Weights) -> List<Outcome> {
  claim every ground: Ground? {
    every gear: Gear? {
      any tile in result { tile.pairing == Pairing { ground, gear } }
    }
  }

  claim every tile in result { is_right(tile, season, way, leased) }

  rows.flat_map(ground => columns.map(gear => outcome(season, way, leased, Pairing {
    ground,
    gear,
  })))
}

fn outcome(season: Season, way: Way, leased: Weights, pairing: Pairing) -> Outcome {
  claim result.pairing == pairing and is_right(result, season, way, leased)

  outlook = forecast(season, pairing.applied_to(way), leased: leased)
  uncaught = outlook.projection?.uncaught else season.remaining.plus(leased)
  is_sound = outlook.projection is not none and not outlook.mixture.is_thin()
  Outcome { pairing, outlook, uncaught_value: total_sale_value(uncaught), is_sound }
}

// A tile needs enough trips to go by, and some fish to land before its boats stop.
fn Outcome.can_be_starred(self) -> Bool {
  @is_sound and @outlook.projection is some(projection) and not projection.caught.is_empty()
}

// The pairing that leaves least uncaught, out of those that can be starred.
pub fn least_wasteful(outcomes: [Outcome]) -> Outcome? {
  claim (result is none) == not outcomes.any(each => each.can_be_starred())
  claim if result is some(best) {
    best.can_be_starred() and outcomes.has(best) and every other in outcomes {
      if other.can_be_starred() { best.uncaught_value <= other.uncaught_value }
    }
  }

  outcomes.filter(each => each.can_be_starred()).min_by(each => each.uncaught_value)
}

// No tile that counts leaves less than the starred one, even among those that would land nothing.
pub proof fn the_star_leaves_the_least(season: Season, way: Way, leased: Weights) {
  spec tiles = compare(season, way, leased)
  claim if least_wasteful(tiles) is some(best) {
    best.is_sound and every other in tiles {
      if other.is_sound { best.uncaught_value <= other.uncaught_value }
    }
  }

  if least_wasteful(tiles) is some(best) {
    prove every other in tiles {
      if other.is_sound and not has_a_catch_ahead(other) {
        best.uncaught_value <= other.uncaught_value
      }
    } by {
      if other.is_sound and not has_a_catch_ahead(other) {
        landing_nothing_leaves_the_most(other, best, season, way, leased)
      }
    }
  }
}

proof fn landing_nothing_leaves_the_most(
  idle: Outcome,
  other: Outcome,
  season: Season,
  way: Way,
  leased: Weights,
) {
  require is_right(idle, season, way, leased) and is_right(other, season, way, leased)
  require idle.is_sound and other.is_sound and not has_a_catch_ahead(idle)
  claim other.uncaught_value <= idle.uncaught_value

  // The idle tile leaves every kilogram that there is, and no other can leave more of any species.
  if other.outlook.projection is some(less) and idle.outlook.projection is some(all) {
    more_fish_sells_for_no_less(less.uncaught, all.uncaught)
  }
}

// Whatever the books, the brush and the leases, the star never sends the boats to land nothing, and
// is only missing if no tile that counts would land anything.
pub proof fn the_star_is_for_landing_fish(season: Season, way: Way, leased: Weights) {
  spec tiles = compare(season, way, leased)
  claim match least_wasteful(tiles) {
    some(best) => has_a_catch_ahead(best)
    none => every tile in tiles { not (tile.is_sound and has_a_catch_ahead(tile)) }
  }
}

spec fn has_a_catch_ahead(tile: Outcome) -> Bool {
  tile.outlook.projection is some(projection)
    and any species: Species { projection.caught.kg(species) > 0 }
}
