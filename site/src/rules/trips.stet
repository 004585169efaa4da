import ./species { Species, Weights }

pub table Ground | label: Str {
  sandwick_bay   | "Sandwick Bay"
  the_ridges     | "The Ridges"
  fair_bank      | "Fair Bank"
  long_hole      | "Long Hole"
  north_reef     | "North Reef"
  the_edge       | "The Edge"
}

pub table Gear    | label: Str {
  otter_trawl     | "Otter trawl"
  selective_trawl | "Selective trawl"
  seine           | "Seine"
  gillnet         | "Gillnet"
}

// The books run from the start of January to the end of August.
pub const months_fished = 8
pub const depth_limit = 240

pub type Month = Int where 1 <= it <= months_fished
pub type Meters = Int where 0 <= it < depth_limit
pub type DaysAtSea = Int where it >= 1

// One boat's trip, with the date that it came home. A trip that caught nothing has an empty
// `landed`.
pub data Trip {
  id: Int,
  boat: Text,
  month: Month,
  day: Int,
  ground: Ground,
  gear: Gear,
  depth_meters: Meters,
  days: DaysAtSea,
  landed: Weights,
}

pub fn total_landed(trips: [Trip]) -> Weights {
  claim every species: Species {
    result.kg(species) == trips.sum(trip => trip.landed.kg(species))
  }

  var total = Weights {}
  for trip in trips { total = total.plus(trip.landed) }
  total
}
