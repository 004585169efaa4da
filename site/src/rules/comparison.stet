// The grid that compares every ground with every gear. star.stet picks the best of its tiles.
import ./forecast { Forecast, forecast }
import ./money { Pounds, more_fish_sells_for_no_less, total_sale_value }
import ./season { Season }
import ./species { Species, Weights }
import ./trips { Gear, Ground, Trip }
import ./way { Way, is_brushed }

// A tile's row and column. None stands for all grounds or all gear, as the fleet has used them so
// far.
pub data Cell { ground: Ground?, gear: Gear? }

const rows: List<Ground?> = [none] + Ground.all.map(ground => some(ground))
pub const columns: List<Gear?> = [none] + Gear.all.map(gear => some(gear))
const cells: List<Cell> = rows.flat_map(ground => columns.map(gear => Cell { ground, gear }))

// The cell takes the place of the way's grounds and gear, and keeps its depths and months.
pub fn Cell.applied_to(self, way: Way) -> Way {
  claim every trip: Trip {
    is_brushed(result, trip)
      == ((@ground is none or @ground == trip.ground)
        and (@gear is none or @gear == trip.gear)
        and is_brushed(Way { depths: way.depths, months: way.months }, trip))
  }

  Way {
    grounds: Ground.all.filter(ground => ground == @ground),
    gears: Gear.all.filter(gear => gear == @gear),
    depths: way.depths,
    months: way.months,
  }
}

// A tile counts if it has a catch, and five trips to go by.
pub data Tile { cell: Cell, outlook: Forecast, uncaught_value: Pounds, counts: Bool }

// A tile with no catch is blank, however many trips it has.
pub fn Tile.has_too_few_trips(self) -> Bool { @outlook.projection is not none and not @counts }

pub spec fn would_land_fish(tile: Tile) -> Bool {
  tile.outlook.projection is some(projection)
    and any species: Species { projection.caught.kg(species) > 0 }
}

// `available_value` is that of all the fish that's left to catch, with the leases.
pub type Comparison { pub readonly tiles: List<Tile>, pub readonly available_value: Pounds }
  claim every tile in @tiles { leaves_part_of(tile, @available_value) }

// No tile leaves more than there is, and one that would land nothing leaves all of it.
pub spec fn leaves_part_of(tile: Tile, available_value: Pounds) -> Bool {
  tile.uncaught_value <= available_value
    and (would_land_fish(tile) or tile.uncaught_value == available_value)
}

// A tile has its own cell's forecast, and values what that leaves.
spec fn is_right(tile: Tile, season: Season, way: Way, leased: Weights) -> Bool {
  tile.outlook == forecast(season, tile.cell.applied_to(way), leased: leased)
    and if tile.outlook.projection is some(projection) {
      total_sale_value(projection.uncaught) returns _
        and tile.uncaught_value == total_sale_value(projection.uncaught)
        and tile.counts == (tile.outlook.mixture.trips >= 5)
        and every species: Species {
          projection.caught.kg(species) + projection.uncaught.kg(species)
            == season.remaining.kg(species) + leased.kg(species)
        }
    } else {
      not tile.counts
    }
}

// Forecasts every cell, row by row.
pub fn compare(season: Season, way: Way, leased: Weights) -> Comparison {
  claim every ground: Ground? {
    every gear: Gear? {
      any tile in result.tiles { tile.cell == Cell { ground, gear } }
    }
  }

  claim every tile in result.tiles { is_right(tile, season, way, leased) }

  Comparison {
    tiles: cells.map(cell => tile_at(cell, season, way, leased)),
    available_value: total_sale_value(season.remaining.plus(leased)),
  }
}

fn tile_at(cell: Cell, season: Season, way: Way, leased: Weights) -> Tile {
  claim result.cell == cell and is_right(result, season, way, leased)
  claim if total_sale_value(season.remaining.plus(leased)) returns value {
    leaves_part_of(result, value)
  }

  outlook = forecast(season, cell.applied_to(way), leased: leased)
  available = season.remaining.plus(leased)
  uncaught = outlook.projection?.uncaught else available
  proof more_fish_sells_for_no_less(uncaught, available)
  counts = outlook.projection is not none and not outlook.mixture.is_thin()
  Tile { cell, outlook, uncaught_value: total_sale_value(uncaught), counts }
}
