import icons { Icon }
import ../rules/forecast { Forecast }
import ../rules/mixture { Mixture }
import ../rules/money { sale_value, total_sale_value }
import ../rules/projection { Projection }
import ../rules/season { Season }
import ../rules/species { Species }
import ../words
import ./fish { Fish, Stopper }

pub view Verdict(season: Season, outlook: Forecast, projection: Projection) {
  <header>
    <Stopper limit={projection.stopped_by}/>
    <hgroup>
      <h2 id="verdict">{words.headline(projection.exhausted)}</h2>
      <p id="stop">
        "Fishing like this{if outlook.leased.is_empty() { "" } else { " with your leases" }}, "
        "the boats stop "
        <strong>
          if projection.stopped_by == :year_end {
            "on 31 December"
          } else {
            {words.when(season, projection.days)}
          }
        </strong>
        "."
      </p>
    </hgroup>
  </header>
  <dl class="figures" id="figures">
    <div class="lead">
      <dt>"Left uncaught"</dt>
      <dd>{words.pounds(total_sale_value(projection.uncaught))}</dd>
      <dd>{words.kg(projection.uncaught.total())}</dd>
    </div>
    <div>
      <dt>"Still to land"</dt>
      <dd>{words.pounds(total_sale_value(projection.caught))}</dd>
      <dd>{words.kg(projection.caught.total())}</dd>
    </div>
    <div>
      <dt>"Days at sea left"</dt>
      <dd>{projection.days.with_commas()}</dd>
      <dd>"shared by all the boats"</dd>
    </div>
  </dl>
}

// The bars share one scale, in pounds, which shows how small the allowance that stops the rest is.
pub view Leftovers(projection: Projection) {
  live available = projection.caught.plus(projection.uncaught)
  live longest =
    Species.all.map(species => sale_value(species, @available.kg(species))).max() else 0

  <figure>
    <figcaption>
      <h3>"What the rest of each allowance is worth"</h3>
      <span class="key">
        <span><i class="solid"></i>"still to land"</span>
        <span><i class="hatched"></i>"left uncaught"</span>
      </span>
    </figcaption>
    <ul id="leftovers">
      for species in Species.all {
        caught = sale_value(species, projection.caught.kg(species))
        uncaught = sale_value(species, projection.uncaught.kg(species))
        <li class="species-{species.name}">
          <Fish species={species}/>
          <span>{species.label}</span>
          <span class="track">
            <i class="solid" style.width="{words.percent(caught, @longest)}%"></i>
            <i class="hatched" style.width="{words.percent(uncaught, @longest)}%"></i>
          </span>
          if projection.exhausted.has(species) {
            <strong class="amount">"runs out"</strong>
          } else {
            <span class="amount">{words.pounds(uncaught)}</span>
          }
        </li>
      }
    </ul>
  </figure>
}

pub view Basis(mixture: Mixture) {
  <footer>
    <p id="basis">
      "Based on {words.landings(mixture)}"
      if mixture.empty_trips > 0 {
        ", including {words.count(mixture.empty_trips, "trip")} that caught nothing"
      }
      "."
    </p>
    if mixture.is_thin() {
      <p class="caution warning">
        <Icon name={icons.triangle_alert}/>"That's too few trips to plan a season on."
      </p>
    }
  </footer>
}
