import fields
import ./forecast { Forecast, forecast }
import ./season { Season }
import ./species { Species, Weights }
import ./way { Way }

// One species' row of the books, in kilograms.
pub data Account {
  species: Species,
  allowance: Int,
  landed: Int,
  remaining: Int,
  leased: Int,
  caught: Int,
  uncaught: Int,
}

Account is fields.Fields

// With no projection, nothing more is caught.
pub fn account(season: Season, outlook: Forecast, species: Species) -> Account {
  (remaining, leased) = (season.remaining.kg(species), outlook.leased.kg(species))
  Account {
    species,
    allowance: season.allowance.kg(species),
    landed: season.landed.kg(species),
    remaining,
    leased,
    caught: outlook.projection?.caught.kg(species) else 0,
    uncaught: outlook.projection?.uncaught.kg(species) else (remaining + leased),
  }
}

// Each row balances by itself, whatever is brushed or leased, and even with nothing to project.
pub proof fn every_row_balances(season: Season, way: Way, leased: Weights, species: Species) {
  spec outlook = forecast(season, way, leased: leased)
  spec row = account(season, outlook, species)
  claim row.species == species and row.allowance == season.allowance.kg(species)
  claim row.landed == season.trips.sum(trip => trip.landed.kg(species))
  claim row.leased == leased.kg(species)
  claim row.caught == (outlook.projection?.caught.kg(species) else 0)
  claim row.landed + row.remaining == row.allowance
  claim row.caught + row.uncaught == row.remaining + row.leased
  claim row.remaining >= 0 and row.uncaught >= 0
}
