import ./species { Species, Weights }
import ./trips { Trip, total_landed }

pub data Overfished { species: Species }

// The cooperative's books. Nothing can change them once they're opened, so no filter, projection or
// lease can give back quota that a trip has used.
pub type Season {
  pub readonly trips: List<Trip>,
  pub readonly allowance: Weights,
  pub readonly landed: Weights,
  pub readonly remaining: Weights,
}
  // Every kilogram that any trip landed is counted.
  claim every species: Species {
    @landed.kg(species) == @trips.sum(trip => trip.landed.kg(species))
  }
  // Landed and remaining kilograms reconcile exactly with each allowance.
  claim every species: Species {
    @landed.kg(species) + @remaining.kg(species) == @allowance.kg(species)
  }

// Fails if the trips have landed more of a species than its allowance, since those books can't
// balance.
pub fn Season.new(allowance: Weights, trips: [Trip]) -> Season {
  claim fails == any species: Species {
    trips.sum(trip => trip.landed.kg(species)) > allowance.kg(species)
  }

  claim if succeeds { result.allowance == allowance and result.trips == trips }

  landed = total_landed(trips)
  for species in Species.all {
    if landed.kg(species) > allowance.kg(species) { fail Overfished { species } }
  }

  remaining = Weights.by(species => allowance.kg(species) - landed.kg(species))
  Season { trips, allowance, landed, remaining }
}

// Other books for the same trips, with a different allowance.
pub fn Season.with_allowance(self, allowance: Weights) -> Season {
  require @landed.beyond(allowance).is_empty()
  claim result.allowance == allowance and result.trips == @trips and result.landed == @landed

  remaining = Weights.by(species => allowance.kg(species) - @landed.kg(species))
  Season { trips: @trips, allowance, landed: @landed, remaining }
}
