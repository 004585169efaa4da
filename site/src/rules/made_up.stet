// The landings are invented here, from a fixed seed, when the page is built.
import random { Rng }
import ./calendar
import ./season { Season }
import ./species { Species, Weights }
import ./trips { Gear, Ground, Meters, Trip }

const seed = 7
const chance_of_nothing = 0.07

const allowance = Weights {
  cod: 128_000,
  haddock: 790_000,
  plaice: 195_000,
  saithe: 570_000,
  hake: 220_000,
  monkfish: 182_000,
}

pub const books = Season(allowance, invent_trips())

// The most of each allowance that other cooperatives will lease out.
pub const on_offer = Weights {
  cod: 25_000,
  haddock: 150_000,
  plaice: 50_000,
  saithe: 100_000,
  hake: 50_000,
  monkfish: 40_000,
}

const boats: List<(Text, Gear)> = [
  ("Good Intent", :otter_trawl), ("Resolute", :otter_trawl), ("Alba Rose", :otter_trawl),
  ("Northern Dawn", :otter_trawl), ("Kittiwake", :selective_trawl), ("Provider", :selective_trawl),
  ("Ingrid Anne", :selective_trawl), ("Harvest Moon", :seine), ("Two Sisters", :seine),
  ("Solan", :seine), ("Fulmar", :gillnet), ("Mary Isbister", :gillnet), ("Tystie", :gillnet),
]

table depths(ground: Ground) -> (Meters, Meters) {
  :sandwick_bay => (10, 65)
  :the_ridges   => (40, 110)
  :fair_bank    => (60, 130)
  :north_reef   => (90, 170)
  :long_hole    => (120, 200)
  :the_edge     => (160, 239)
}

// The kilograms that an otter trawl takes in an ordinary day. In this table and the next, the
// figures are for cod, haddock, plaice, saithe, hake and monkfish.
table abundance(ground: Ground) -> [Int; 6] {
  :sandwick_bay => [45, 260, 480, 20, 5, 25]
  :the_ridges   => [250, 520, 120, 160, 20, 50]
  :fair_bank    => [70, 900, 130, 150, 50, 60]
  :north_reef   => [190, 330, 20, 620, 80, 90]
  :long_hole    => [55, 300, 40, 330, 330, 130]
  :the_edge     => [25, 110, 10, 560, 230, 260]
}

// What each gear takes, as a percentage of what an otter trawl would.
table efficiency(gear: Gear) -> [Int; 6] {
  :otter_trawl     => [100, 100, 100, 100, 100, 100]
  :selective_trawl => [35, 105, 55, 90, 70, 55]
  :seine           => [70, 125, 130, 45, 45, 25]
  :gillnet         => [115, 20, 35, 60, 130, 125]
}

// The depth and the month in which each species is most plentiful.
table peak(species: Species) -> (Int, Int) {
  :cod      => (90, 2)
  :haddock  => (100, 5)
  :plaice   => (30, 6)
  :saithe   => (170, 3)
  :hake     => (170, 8)
  :monkfish => (220, 4)
}

fn invent_trips() -> List<Trip> {
  var rng = random.new(seed), trips = List<Trip>()
  for (boat, gear) in boats {
    var day = rng.below(6)
    loop {
      trip = invent_trip(edit rng, boat, gear, day) else break
      day += trip.days + 2 + rng.below(3)
      trips.push(trip)
    }
  }

  trips.sort_by(trip => (trip.month, trip.day))
  for at, edit trip in trips { trip.id = at + 1 }
  trips
}

// Gives none if the boat wouldn't be home before the books close.
fn invent_trip(edit rng: Rng, boat: Str, gear: Gear, sailed_on: Int) -> Trip? {
  ground = Ground.all[rng.below(Ground.all.size)]
  (shallowest, deepest) = depths(ground)
  depth_meters = shallowest + rng.below(deepest - shallowest + 1)
  days = 1 + depth_meters / 80 + rng.below(3)
  if sailed_on + days >= calendar.today { return none }

  (month, day) = calendar.month_and_day(sailed_on + days)
  var trip = Trip { id: 0, boat, month, day, ground, gear, depth_meters, days, landed: Weights {} }
  if rng.float() >= chance_of_nothing {
    luck = 0.6 + 0.8 * rng.float()
    trip.landed = Weights.by(species => haul(trip, species, luck * (0.5 + rng.float())))
  }

  trip
}

fn haul(trip: Trip, species: Species, luck: F64) -> Int {
  (best_depth, best_month) = peak(species)
  daily_kg = F64(abundance(trip.ground)[Int(species)] * efficiency(trip.gear)[Int(species)]) / 100.0
  for_depth = 1.2 - F64((trip.depth_meters - best_depth).abs()) / 250.0
  for_month = 1.35 - F64((trip.month - best_month).abs()) / 7.0
  (daily_kg * F64(trip.days) * for_depth * for_month * luck).to_int() else panic("a haul is finite")
}
