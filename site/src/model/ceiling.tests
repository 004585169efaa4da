// A profit that no plan can beat, worked out with none of the suggestions' search.
//
// Suppose that quota could be bought and sold freely, at some rent for each kilogram. Each gear
// would then simply spend all of its days on its best ground. That's more freedom than any real
// plan has, so what it clears is a ceiling, whatever the rents are.
import ../rules/made_up { books, on_offer }
import ../rules/species { Species }
import ../rules/trips { Gear, Ground }
import ./made_up_year { gear_days_left, own }
import ./plain { PlainChoices, day_costs }

// The kilograms of each species in a day.
type Rate = List<F64>

// For each gear, the rates of its grounds that have five trips.
fn usable_rates(choices: PlainChoices) -> List<List<Rate>> {
  near = plain.picked(books.trips, PlainChoices { depths: choices.depths, months: choices.months })
  Gear.all.map(gear => Ground.all.filter_map(ground => {
    trips = plain.pair_trips(near, choices, ground, gear)
    if trips.size < 5 { return none }
    some(
      Species.all.map(species => F64(plain.landed(trips, species)) / F64(plain.days_at_sea(trips)))
    )
  }))
}

fn daily(rate: Rate, gear: Int, rents: [F64]) -> F64 {
  var pounds = -F64(day_costs[gear])
  for at, species in Species.all {
    pounds += rate[at] * (F64(species.sale_pence) / 100.0 - rents[at])
  }

  pounds
}

// Gives the ceiling at these rents, and the kilograms that would be left over.
fn at_rents(
  rents: [F64],
  rates: [List<Rate>],
  choices: PlainChoices,
  may_lease: Bool,
) -> (F64, [F64; 6]) {
  // Rounding can add £6.
  var pounds = 6.0, spare = [0.0; 6]
  for at, species in Species.all {
    price = F64(species.lease_pence) / 100.0
    leased = if not may_lease {
      choices.leased.kg(species)
    } else if rents[at] > price {
      on_offer.kg(species)
    } else {
      0
    }

    spare[at] += F64(own(choices).kg(species) + leased)
    pounds += rents[at] * spare[at] - price * F64(leased)
  }

  for gear, grounds in rates {
    var most = 0.0, best: Rate = [0.0; 6]
    for rate in grounds {
      if daily(rate, gear, rents) > most { (most, best) = (daily(rate, gear, rents), copy rate) }
    }

    pounds += most * F64(gear_days_left[gear])
    for at in 0..6 { spare[at] -= best[at] * F64(gear_days_left[gear]) }

    // Rounding can also save a kilogram of each species at a ground, but that takes a day there.
    for rate in grounds {
      gain = daily(rate, gear, rents) - most + products(rents, [1.0; 6])
      if gain <= 0.0 { continue }
      pounds += gain
      for at in 0..6 { spare[at] += 1.0 + best[at] - rate[at] }
    }
  }

  (pounds, spare)
}

// Looks for rents that bring the ceiling down to `goal`, by the ellipsoid method. A slip in that
// could only leave the ceiling too high, and so fail a test.
pub fn ceiling(choices: PlainChoices, may_lease: Bool, goal: F64) -> F64 {
  rates = usable_rates(choices)
  var rents = [0.0; 6], shape = [[0.0; 6]; 6], lowest = at_rents(rents, rates, choices, may_lease).0
  for at in 0..6 { shape[at][at] = 10_000.0 * 10_000.0 }
  for _ in 0..2000 {
    if lowest <= goal { break }
    var slope = [0.0; 6]
    if rents.find_where(rent => rent < 0.0) is some(negative) {
      slope[negative] = -1.0
    } else {
      (pounds, spare) = at_rents(rents, rates, choices, may_lease)
      (lowest, slope) = (min(lowest, pounds), copy spare)
    }

    toward = shape.map(row => products(row, slope))
    length = products(toward, slope)

    // The rents have settled, and floats can narrow them no further.
    if length < 1e-6 { break }

    // The two parts of `toward` are multiplied first, or rounding would make the shape lopsided.
    for row in 0..6 {
      rents[row] -= toward[row] / length.sqrt() / 7.0
      for column in 0..6 {
        shape[row][column] =
          (shape[row][column] - toward[row] * toward[column] / length * 2.0 / 7.0) * 36.0 / 35.0
      }
    }
  }

  lowest
}

fn products(one: [F64], other: [F64]) -> F64 {
  var total = 0.0
  for at in 0..6 { total += one[at] * other[at] }
  total
}

// With no rents, the ceiling is 0 only if no ground pays for any gear's day.
pub fn is_any_day_worth_sailing(choices: PlainChoices) -> Bool {
  at_rents([0.0; 6], usable_rates(choices), choices, true).0 > 6.0
}

// The best plans that are known for the plain address clear these, without leases and with them.
// The ceiling is a little above each.
expect 670_541.0 <= ceiling(PlainChoices {}, false, 0.0) < 673_000.0
expect 805_318.0 <= ceiling(PlainChoices {}, true, 0.0) < 806_000.0
