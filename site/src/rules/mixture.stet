import ./species { Species, Weights }
import ./trips { Trip, total_landed }

// What some trips landed, and how long it took them. The two together are a rate of catch.
pub data Mixture { trips: Size, empty_trips: Size, days: Int, landed: Weights } where days >= 0

// Every trip's days count, whether or not it caught anything.
pub spec fn adds_up(mixture: Mixture, trips: [Trip]) -> Bool {
  mixture.trips == trips.size
    and mixture.empty_trips == trips.count(trip => trip.landed.is_empty())
    and mixture.days == trips.sum(trip => trip.days)
    and every species: Species {
      mixture.landed.kg(species) == trips.sum(trip => trip.landed.kg(species))
    }
}

pub fn Mixture.of_trips(trips: [Trip]) -> Mixture {
  claim adds_up(result, trips)

  Mixture {
    trips: trips.size,
    empty_trips: trips.count(trip => trip.landed.is_empty()),
    days: trips.sum(trip => trip.days),
    landed: total_landed(trips),
  }
}

// With fewer trips than this, one lucky haul can decide a projection.
const enough_trips = 5

pub fn Mixture.is_thin(self) -> Bool { @trips < enough_trips }

// A trip that caught nothing makes a way of fishing look slower, and changes none of its catch.
pub proof fn an_empty_trip_only_adds_days(trips: [Trip], empty: Trip) {
  require empty.landed.is_empty() and trips.size < Size.max_items()
  claim Mixture.of_trips(trips + [empty]).days == Mixture.of_trips(trips).days + empty.days
  claim Mixture.of_trips(trips + [empty]).landed == Mixture.of_trips(trips).landed
}
