import ../rules/comparison { Cell, Tile, compare }
import ../rules/season { Season }
import ../rules/species { Weights }
import ../rules/star { star_of }
import ../rules/way { Way }
import ../words
import ./fish { Fish }

pub view ComparisonGrid(season: Season, leased: Weights, edit way: Way) {
  live grid = compare(season, @way, leased)
  live star = star_of(@grid)

  <section class="panel" id="comparison" aria-label="Grounds and gear compared">
    <header class="heading">
      <hgroup>
        <h2>"Would another ground or gear do better?"</h2>
        <p>
          "Each tile has what stops the boats, and the value left uncaught, at your depths and months."
        </p>
      </hgroup>
    </header>
    <div class="tiles">
      <span class="corner"></span>
      for at, gear in comparison.columns key at {
        <span class="gear">{gear?.label else "All gear"}</span>
      }
      for at, tile in @grid.tiles key at {
        cell = tile.cell
        if cell.gear is none {
          <span class="ground">{cell.ground?.label else "All grounds"}</span>
        }
        <TileButton
          tile={tile}
          available_value={@grid.available_value}
          is_starred={@star is :on(best) and best.cell == cell}
          is_picked={cell.applied_to(@way) == @way}
          on.pick={@way = cell.applied_to(@way)}
        />
      }
    </div>
    <p id="advice">
      match @star {
        :on(best) => {
          <strong>"★ {name(best.cell)}"</strong>
          " leaves the least uncaught: {words.pounds(best.uncaught_value)}. "
        }
        :none_would_land_fish => "None of the tiles that count would land any more fish. "
        :no_tile_counts => {}
      }
      if @grid.tiles.any(tile => tile.has_too_few_trips()) {
        <span class="muted">"Dashed tiles don't count, since they have too few trips."</span>
      }
    </p>
  </section>
}

fn name(cell: Cell) -> Text {
  gear = cell.gear?.label else "All gear"
  if cell.ground is some(ground) { "{gear} at {ground.label}" } else { "{gear} across all grounds" }
}

view TileButton(tile: Tile, available_value: Int, is_starred: Bool, is_picked: Bool, on.pick) {
  if tile.outlook.projection is some(projection) {
    result = "{words.headline(projection.exhausted)}, leaving {words.pounds(tile.uncaught_value)}"
    first = projection.exhausted.first()
    <button
      class="plain tile species-{first?.name else "none"}"
      class.thin={tile.has_too_few_trips()}
      aria-label="{name(tile.cell)}: {result}"
      aria-pressed={is_picked}
      data-tip="{result}. From {words.count(tile.outlook.mixture.trips, "trip")}."
      on.click={on.pick()}
    >
      <span class="species">
        if first is some(species) {
          <Fish species={species}/>
          {words.capitalized(words.names(projection.exhausted))}
        } else {
          "Year ends first"
        }
      </span>
      <strong>
        "{words.thousands_of_pounds(tile.uncaught_value)}{if is_starred { " ★" } else { "" }}"
      </strong>
      <i class="hatched" style.width="{words.percent(tile.uncaught_value, available_value)}%"></i>
    </button>
  } else {
    <span class="tile blank">
      if tile.outlook.mixture.trips == 0 { "No trips" } else { "No catch" }
    </span>
  }
}
