// A slow, plain version of the rules, written from SPEC.md and README.md. It shares the trips and
// the prices with the page, and none of its sums. Keep it that way, or one slip would change both.
import ../rules/species { Species, Weights }
import ../rules/trips { Gear, Ground, Trip }

// All that a person has picked. Depths are in metres, and both ends of each range are included.
pub data PlainChoices {
  grounds: List<Ground> = [],
  gears: List<Gear> = [],
  depths: (Int, Int) = (0, 239),
  months: (Int, Int) = (1, 8),
  leased: Weights = Weights {},
  // The sailing plan's days, with each gear's six grounds in turn.
  planned: [Int; 24] = [0; 24],
  // Each species' allowance, if it isn't the original.
  revised: [Int?; 6] = [none; 6],
  // The species that the leasing panel stays on, if it has stopped following the brush.
  panel: Species? = none,
}

pub fn picked(trips: [Trip], choices: PlainChoices) -> List<Trip> {
  var kept = List<Trip>()
  for trip in trips {
    if choices.grounds.size > 0 and not choices.grounds.has(trip.ground) { continue }
    if choices.gears.size > 0 and not choices.gears.has(trip.gear) { continue }
    if trip.depth_meters < choices.depths.0 or trip.depth_meters > choices.depths.1 { continue }
    if trip.month < choices.months.0 or trip.month > choices.months.1 { continue }
    kept.push(trip)
  }

  kept
}

pub fn landed(trips: [Trip], species: Species) -> Int { trips.sum(trip => trip.landed.kg(species)) }

pub fn days_at_sea(trips: [Trip]) -> Int { trips.sum(trip => trip.days) }

pub fn left_of(allowance: Weights, trips: [Trip]) -> Weights {
  Weights.by(species => allowance.kg(species) - landed(trips, species))
}

pub fn weight(weights: Weights) -> Int { Species.all.sum(species => weights.kg(species)) }

pub fn in_pounds(pence: Int) -> Int {
  pence / 100 + (if pence % 100 >= 50 { 1 } else { 0 })
}

pub fn worth(weights: Weights) -> Int {
  Species.all.sum(species => in_pounds(weights.kg(species) * species.sale_pence))
}

pub fn cost(leased: Weights) -> Int {
  Species.all.sum(species => in_pounds(leased.kg(species) * species.lease_pence))
}

// How many times over the fleet repeats the picked trips, as an exact fraction.
data Repeats { top: Int, bottom: Int }

fn is_fewer(one: Repeats, other: Repeats) -> Bool {
  one.top * other.bottom < other.top * one.bottom
}

// When each species that the trips catch would run out, soonest first.
fn ends(trips: [Trip], own: Weights, leased: Weights) -> List<(Species, Repeats)> {
  var found = Species.all
    .filter(species => landed(trips, species) > 0)
    .map(
      species => (
        species,
        Repeats { top: own.kg(species) + leased.kg(species), bottom: landed(trips, species) },
      )
    )
  found.sort_with((one, other) => is_fewer(one.1, other.1))
  found
}

// Counts the days at sea that the fleet can add, at its pace, before the date is in the next year.
// Days of the year are counted from 0, so 243 is 1 September.
pub fn days_left(all_trips: [Trip]) -> Int {
  fished = days_at_sea(all_trips)
  var days = 0
  while fished > 0 and 243 + (days + 1) * 243 / fished < 365 { days += 1 }
  days
}

// The trips have to have caught something, here and in all that uses this.
fn last_moment(trips: [Trip], own: Weights, leased: Weights, days: Int) -> Repeats {
  year_end = Repeats { top: days, bottom: days_at_sea(trips) }
  (_, soonest) = ends(trips, own, leased)[0]
  if is_fewer(year_end, soonest) { year_end } else { soonest }
}

// Nothing has run out if the year ends first.
pub data Stop { run_out: List<Species>, days: Int, caught: Weights, uncaught: Weights }

pub fn stop(trips: [Trip], own: Weights, leased: Weights, days: Int) -> Stop? {
  all = ends(trips, own, leased)
  if all.is_empty() { return none }
  last = last_moment(trips, own, leased, days)
  caught = Weights.by(species => landed(trips, species) * last.top / last.bottom)
  Stop {
    run_out: all.filter(end => not is_fewer(last, end.1)).map(end => end.0),
    days: days_at_sea(trips) * last.top / last.bottom,
    caught,
    uncaught: Weights.by(species => own.kg(species) + leased.kg(species) - caught.kg(species)),
  }
}

fn lease_to_last(trips: [Trip], own: Weights, until: Repeats) -> Weights {
  Weights.by(
    species => max(0, (landed(trips, species) * until.top).ceil_div(until.bottom) - own.kg(species))
  )
}

pub fn usable(trips: [Trip], own: Weights, leased: Weights, days: Int) -> Weights {
  lease_to_last(trips, own, last_moment(trips, own, leased, days))
}

// There's a lease to reach each moment at which another of the cooperative's own allowances runs
// out, and one to reach the moment at which the whole offer does or the year ends.
pub fn ready_made(trips: [Trip], own: Weights, on_offer: Weights, days: Int) -> List<Weights> {
  last = last_moment(trips, own, on_offer, days)
  moments =
    ends(trips, own, Weights {}).map(end => end.1).filter(moment => is_fewer(moment, last)) + [last]
  var leases = List<Weights>()
  for at in 1..moments.size {
    if is_fewer(moments[at - 1], moments[at]) {
      leases.push(lease_to_last(trips, own, moments[at]))
    }
  }

  leases
}

pub fn place(ground: Ground, gear: Gear) -> Int { Int(gear) * 6 + Int(ground) }

pub const day_costs = [1400, 1000, 900, 600]

pub fn pair_trips(trips: [Trip], choices: PlainChoices, ground: Ground, gear: Gear) -> List<Trip> {
  picked(trips, PlainChoices {
    grounds: [ground],
    gears: [gear],
    depths: choices.depths,
    months: choices.months,
  })
}

// A plan that's cut short stops so many days after 1 September.
pub data Sailed {
  stops_after: Int?,
  run_out: List<Species>,
  lacking: Weights,
  days: Int,
  cost: Int,
  caught: Weights,
  uncaught: Weights,
  profit: Int,
}

pub fn sail(all_trips: [Trip], own: Weights, choices: PlainChoices) -> Sailed {
  var days = 0, pounds = 0, needed = [0; 6]
  for gear in Gear.all {
    for ground in Ground.all {
      (trips, planned) =
        (pair_trips(all_trips, choices, ground, gear), choices.planned[place(ground, gear)])
      if trips.is_empty() { continue }
      days += planned
      pounds += planned * day_costs[Int(gear)]
      for at, species in Species.all {
        needed[at] += planned * landed(trips, species) / days_at_sea(trips)
      }
    }
  }

  has = Species.all.map(species => own.kg(species) + choices.leased.kg(species))
  var share = Repeats { top: 1, bottom: 1 }, run_out = List<Species>()
  for at, species in Species.all {
    if needed[at] == 0 { continue }
    covered = Repeats { top: has[at], bottom: needed[at] }
    if is_fewer(covered, share) { (share, run_out) = (covered, []) }
    if not is_fewer(share, covered) { run_out.push(species) }
  }

  caught = Weights.by(species => needed[Int(species)] * share.top / share.bottom)
  spent = (pounds * share.top + share.bottom - 1) / share.bottom
  Sailed {
    stops_after: if share.top == share.bottom {
      none
    } else {
      some(122 * share.top / share.bottom)
    },
    run_out,
    lacking: Weights.by(species => max(0, needed[Int(species)] - has[Int(species)])),
    days: days * share.top / share.bottom,
    cost: spent,
    caught,
    uncaught: Weights.by(species => has[Int(species)] - caught.kg(species)),
    profit: worth(caught) - spent - cost(choices.leased),
  }
}
