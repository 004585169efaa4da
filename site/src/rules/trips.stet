import ./species { Species, Weights }

pub table Ground | label: Str {
  sandwick_bay   | "Sandwick Bay"
  the_ridges     | "The Ridges"
  fair_bank      | "Fair Bank"
  long_hole      | "Long Hole"
  north_reef     | "North Reef"
  the_edge       | "The Edge"
}

// A day at sea costs this much in fuel and crew.
pub table Gear    | label: Str        | day_pounds: Int {
  otter_trawl     | "Otter trawl"     | 1400
  selective_trawl | "Selective trawl" | 1000
  seine           | "Seine"           | 900
  gillnet         | "Gillnet"         | 600
}

pub data Pair { ground: Ground, gear: Gear }

// Each gear has its grounds in the tiles' order, top first.
pub const pairs: List<Pair> =
  Gear.all.flat_map(gear => Ground.all.map(ground => Pair { ground, gear }))

pub proof fn every_pair_is_listed_once(pair: Pair) { claim pairs.count(each => each == pair) == 1 }

// The books run from the start of January to the end of August.
pub const months_fished = 8
pub const depth_limit = 240

pub type Month = Int where 1 <= it <= months_fished
pub type Meters = Int where 0 <= it < depth_limit
pub type DaysAtSea = Int where it >= 1

// One boat's trip, with the date that it came home. A trip that caught nothing has an empty
// `landed`.
pub data Trip {
  id: Int,
  boat: Text,
  month: Month,
  day: Int,
  ground: Ground,
  gear: Gear,
  depth_meters: Meters,
  days: DaysAtSea,
  landed: Weights,
}

pub fn total_landed(trips: [Trip]) -> Weights {
  claim every species: Species {
    result.kg(species) == trips.sum(trip => trip.landed.kg(species))
  }

  var total = Weights {}
  for trip in trips { total = total.plus(trip.landed) }
  total
}
