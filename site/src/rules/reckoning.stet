// What a sailing plan lands, and what it clears.
import ./calendar { today, year_days }
import ./mixture { Mixture }
import ./money { Pounds, total_lease_cost, total_sale_value }
import ./projection { first_exhausted }
import ./sailing_plan { Days, SailingPlan }
import ./season { Season }
import ./species { Species, Weights }
import ./trips { Pair }

// What it takes to sail the whole of a plan.
pub data Needs { days: Days, cost: Pounds, quota: Weights }

// A pair with no trips has no days at sea to take a rate from, and counts for nothing. Each pair's
// weights are rounded down before they're added.
pub spec fn are_needs_of(needs: Needs, plan: SailingPlan, rates: [(Pair, Mixture)]) -> Bool {
  needs.days == rates.sum(((pair, rate)) => if rate.days == 0 { 0 } else { plan.days(pair) })
    and needs.cost == rates.sum(((pair, rate)) => if rate.days == 0 {
      0
    } else {
      plan.days(pair) * pair.gear.day_pounds
    })
    and every species: Species {
      needs.quota.kg(species) == rates.sum(((pair, rate)) => if rate.days == 0 {
        0
      } else {
        plan.days(pair) * rate.landed.kg(species) / rate.days
      })
    }
}

pub fn needs_of(plan: SailingPlan, rates: [(Pair, Mixture)]) -> Needs {
  claim are_needs_of(result, plan, rates)

  var needs = Needs { days: 0, cost: 0, quota: Weights {} }
  for (pair, rate) in rates {
    days = plan.days(pair)
    if days == 0 or rate.days == 0 { continue }
    needs = Needs {
      days: needs.days + days,
      cost: needs.cost + days * pair.gear.day_pounds,
      quota: needs.quota.plus(Weights.by(species => days * rate.landed.kg(species) / rate.days)),
    }
  }

  needs
}

pub data Reckoning {
  // The day of the year on which all the boats stop, or none if the plan finishes.
  cut_short_on: Int?,
  // The species that the plan needs, and leaves none of.
  exhausted: List<Species>,
  // What it would take to finish.
  lacking: Weights,
  days: Days,
  caught: Weights,
  uncaught: Weights,
  sales: Pounds,
  days_cost: Pounds,
  lease_cost: Pounds,
}

pub fn Reckoning.profit(self) -> Pounds {
  claim result + @days_cost + @lease_cost == @sales

  @sales - @days_cost - @lease_cost
}

// The species that covers the least share of its need, unless they all cover the whole.
fn scarcest(needed: Weights, available: Weights) -> Species? {
  claim (result is none) == needed.fits_in(available)
  claim if result is some(first) {
    available.kg(first) < needed.kg(first) and every other: Species {
      available.kg(first) * needed.kg(other) <= available.kg(other) * needed.kg(first)
    }
  }

  first = try first_exhausted(needed, available)
  if available.kg(first) < needed.kg(first) { some(first) } else { none }
}

pub fn reckon(season: Season, needs: Needs, leased: Weights) -> Reckoning {
  spec room = season.remaining.plus(leased)
  claim (result.cut_short_on is none) == needs.quota.fits_in(room)
  claim if result.cut_short_on is none {
    result.caught == needs.quota and result.days == needs.days and result.days_cost == needs.cost
  } else {
    any first: Species { stops_with(first, result, needs, room) }
  }

  claim result.exhausted == Species.all.filter(
    species => needs.quota.kg(species) > 0 and result.uncaught.kg(species) == 0
  )
  claim every species: Species {
    result.lacking.kg(species) == max(needs.quota.kg(species) - room.kg(species), 0)
  }

  claim result.sales == total_sale_value(result.caught)
    and result.lease_cost == total_lease_cost(leased)

  // What every trip landed, the plan's catch and what's left add up to each allowance and its
  // lease.
  claim every species: Species {
    season.trips.sum(trip => trip.landed.kg(species))
        + result.caught.kg(species)
        + result.uncaught.kg(species)
      == season.allowance.kg(species) + leased.kg(species)
  }

  // No fish is landed after an allowance has run out, so no catch is a larger share of what was
  // planned than any allowance covers.
  claim every landed: Species {
    every limiting: Species {
      result.caught.kg(landed) * needs.quota.kg(limiting)
        <= room.kg(limiting) * needs.quota.kg(landed)
    }
  }

  available = season.remaining.plus(leased)
  short = scarcest(needs.quota, available)
  (part, whole) = if short is some(first) {
    (available.kg(first), needs.quota.kg(first))
  } else {
    (1, 1)
  }

  caught = Weights.by(species => needs.quota.kg(species) * part / whole)
  uncaught = Weights.by(species => available.kg(species) - caught.kg(species))
  reckoning = Reckoning {
    cut_short_on: if part < whole {
      some(today + (year_days - today) * part / whole)
    } else {
      none
    },
    exhausted: Species.all.filter(
      species => needs.quota.kg(species) > 0 and uncaught.kg(species) == 0
    ),
    lacking: needs.quota.beyond(available),
    days: needs.days * part / whole,
    caught,
    uncaught,
    sales: total_sale_value(caught),
    days_cost: (needs.cost * part).ceil_div(whole),
    lease_cost: total_lease_cost(leased),
  }

  if short is some(first) {
    prove stops_with(first, reckoning, needs, room)
  }

  reckoning
}

// No species covers less of the plan than this one, and every figure is that share of the whole.
// Day 243 is 1 September, which leaves 122.
spec fn stops_with(first: Species, reckoning: Reckoning, needs: Needs, room: Weights) -> Bool {
  (part, whole) = (room.kg(first), needs.quota.kg(first))
  part < whole
    and reckoning.cut_short_on is some(day)
    and day == 243 + 122 * part / whole
    and day < 365
    and reckoning.days == needs.days * part / whole
    and reckoning.days_cost == (needs.cost * part).ceil_div(whole)
    and every species: Species {
      part * needs.quota.kg(species) <= room.kg(species) * whole
        and reckoning.caught.kg(species) == needs.quota.kg(species) * part / whole
    }
}

// Leasing what a plan lacks lets it finish, and uses up every kilogram that was added.
pub proof fn leasing_what_is_lacking_finishes(season: Season, needs: Needs, leased: Weights) {
  spec lacking = reckon(season, needs, leased).lacking
  spec after = reckon(season, needs, leased.plus(lacking))
  claim after.cut_short_on is none
  claim every species: Species { lacking.kg(species) == 0 or after.uncaught.kg(species) == 0 }
}
