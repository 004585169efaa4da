import ../rules/comparison { Outcome, Pairing, compare, least_wasteful }
import ../rules/money { total_sale_value }
import ../rules/season { Season }
import ../rules/species { Weights }
import ../rules/way { Way }
import ../words
import ./fish { Fish }

pub view ComparisonGrid(season: Season, leased: Weights, edit way: Way) {
  live outcomes = compare(season, @way, leased)
  live best = least_wasteful(@outcomes)
  live available_value = total_sale_value(season.remaining.plus(leased))

  <section class="panel" id="comparison" aria-label="Grounds and gear compared">
    <header class="heading">
      <hgroup>
        <h2>"Would another ground or gear do better?"</h2>
        <p>
          "Each tile has what stops the boats, and the value left uncaught, at your depths and months."
        </p>
      </hgroup>
    </header>
    <div class="tiles">
      <span class="corner"></span>
      for at, gear in comparison.columns key at {
        <span class="gear">{gear?.label else "All gear"}</span>
      }
      for at, outcome in @outcomes key at {
        pairing = outcome.pairing
        if pairing.gear is none {
          <span class="ground">{pairing.ground?.label else "All grounds"}</span>
        }
        <Tile
          outcome={outcome}
          available_value={@available_value}
          is_best={pairing == @best?.pairing}
          is_picked={pairing.applied_to(@way) == @way}
          on.pick={@way = pairing.applied_to(@way)}
        />
      }
    </div>
    <p id="advice">
      if @best is some(best) {
        <strong>"★ {name(best.pairing)}"</strong>
        " leaves the least uncaught: {words.pounds(best.uncaught_value)}. "
      } else if @outcomes.any(each => each.is_sound) {
        "None of the tiles that count would land any more fish. "
      }
      if @outcomes.any(each => each.outlook.projection is not none and not each.is_sound) {
        <span class="muted">"Dashed tiles don't count, since they have too few trips."</span>
      }
    </p>
  </section>
}

fn name(pairing: Pairing) -> Text {
  gear = pairing.gear?.label else "All gear"
  if pairing.ground is some(ground) {
    "{gear} at {ground.label}"
  } else {
    "{gear} across all grounds"
  }
}

view Tile(outcome: Outcome, available_value: Int, is_best: Bool, is_picked: Bool, on.pick) {
  if outcome.outlook.projection is some(projection) {
    result =
      "{words.headline(projection.exhausted)}, leaving {words.pounds(outcome.uncaught_value)}"
    first = projection.exhausted.first()
    <button
      class="plain tile species-{first?.name else "none"}"
      class.unsound={not outcome.is_sound}
      aria-label="{name(outcome.pairing)}: {result}"
      aria-pressed={is_picked}
      data-tip="{result}. From {words.count(outcome.outlook.mixture.trips, "trip")}."
      on.click={on.pick()}
    >
      <span class="species">
        if first is some(species) {
          <Fish species={species}/>
          {words.capitalized(words.names(projection.exhausted))}
        } else {
          "Year ends first"
        }
      </span>
      <strong>
        "{words.thousands_of_pounds(outcome.uncaught_value)}{if is_best { " ★" } else { "" }}"
      </strong>
      <i
        class="hatched"
        style.width="{words.percent(outcome.uncaught_value, available_value)}%"
      ></i>
    </button>
  } else {
    <span class="tile blank">
      if outcome.outlook.mixture.trips == 0 { "No trips" } else { "No catch" }
    </span>
  }
}
