// Which tile the page recommends, or why there's none.
import ./comparison { Comparison, Tile, would_land_fish }

pub type Star = on(Tile) | none_would_land_fish | no_tile_counts

pub fn star_of(grid: Comparison) -> Star {
  claim match result {
    // The star never sends the boats to land nothing, and no tile that counts leaves less.
    :on(best) => grid.tiles.has(best)
      and best.counts
      and would_land_fish(best)
      and every other in grid.tiles {
        if other.counts { best.uncaught_value <= other.uncaught_value }
      }
    :none_would_land_fish => (any tile in grid.tiles { tile.counts })
      and every tile in grid.tiles { not (tile.counts and would_land_fish(tile)) }
    :no_tile_counts => every tile in grid.tiles { not tile.counts }
  }

  if grid.tiles.filter(can_be_starred).min_by(tile => tile.uncaught_value) is some(best) {
    return :on(best)
  }

  if grid.tiles.any(tile => tile.counts) { :none_would_land_fish } else { :no_tile_counts }
}

fn can_be_starred(tile: Tile) -> Bool {
  tile.counts and tile.outlook.projection is some(projection) and not projection.caught.is_empty()
}
