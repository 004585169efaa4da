import ./mixture { Mixture }
import ./species { Species, Weights }

// How things stand at the moment that the first allowance runs out. Days and kilograms are whole,
// and are rounded down so that they never overrun an allowance.
pub data Projection {
  // The species that are used up when the boats stop, which is more than one only in an exact tie.
  exhausted: List<Species>,
  // The first of those, for where there's room for only one, as in a color.
  stopped_by: Species,
  days: Int,
  caught: Weights,
  uncaught: Weights,
}

// Compares the times that two allowances last, by multiplying across so that nothing is rounded.
fn runs_out_before(one: Species, other: Species, rates: Weights, available: Weights) -> Bool {
  available.kg(one) * rates.kg(other) < available.kg(other) * rates.kg(one)
}

// In a tie, this gives the species that's listed first.
fn first_exhausted(rates: Weights, available: Weights) -> Species? {
  claim (result is none) == rates.is_empty()
  claim if result is some(first) {
    rates.kg(first) > 0 and every other: Species {
      available.kg(first) * rates.kg(other) <= available.kg(other) * rates.kg(first)
    }
  }

  var first: Species? = none
  for at, species in Species.all {
    invariant if first is some(soonest) { rates.kg(soonest) > 0 }
    invariant every seen: Species {
      if Int(seen) < at and rates.kg(seen) > 0 {
        first is some(soonest)
          and available.kg(soonest) * rates.kg(seen) <= available.kg(seen) * rates.kg(soonest)
      }
    }

    if rates.kg(species) == 0 { continue }
    if first is some(soonest) and not runs_out_before(species, soonest, rates, available) {
      continue
    }

    first = species
  }

  first
}

// Runs a mixture forward against what's available. One that catches nothing never stops, and has no
// projection.
pub fn project(mixture: Mixture, available: Weights) -> Projection? {
  claim (result is none) == mixture.landed.is_empty()
  claim if result is some(projection) { stops_at_first_exhausted(projection, mixture, available) }
  claim if result is some(projection) { is_safe_to_follow(projection, mixture, available) }
  claim if result is some(projection) { names_all_that_run_out(projection, mixture, available) }

  rates = mixture.landed
  stopped_by = try first_exhausted(rates, available)
  (limit, rate) = (available.kg(stopped_by), rates.kg(stopped_by))
  caught = Weights.by(species => limit * rates.kg(species) / rate)
  uncaught = Weights.by(species => available.kg(species) - caught.kg(species))
  prove every species: Species {
    runs_out_first(species, rates, available)
      == (rates.kg(species) > 0 and uncaught.kg(species) == 0)
  } by {
    if rates.kg(species) > 0 {
      only_a_tie_leaves_nothing(stopped_by, species, rates, available)
    }
  }

  exhausted = Species.all.filter(species => rates.kg(species) > 0 and uncaught.kg(species) == 0)
  Projection { exhausted, stopped_by, days: limit * mixture.days / rate, caught, uncaught }
}

// The species that's named is used up, and the rest are caught in the mixture's proportions.
pub spec fn stops_at_first_exhausted(
  projection: Projection,
  mixture: Mixture,
  available: Weights,
) -> Bool {
  limit = available.kg(projection.stopped_by)
  rate = mixture.landed.kg(projection.stopped_by)
  rate > 0
    and projection.days == limit * mixture.days / rate
    and projection.uncaught.kg(projection.stopped_by) == 0
    and every species: Species {
      limit * mixture.landed.kg(species) <= available.kg(species) * rate
        and projection.caught.kg(species) == limit * mixture.landed.kg(species) / rate
        and projection.caught.kg(species) + projection.uncaught.kg(species) == available.kg(species)
    }
}

// Boats that fish at the mixture's rate for the days given break no allowance. Nor are they called
// home early, since one more day would break the one that's named.
pub spec fn is_safe_to_follow(
  projection: Projection,
  mixture: Mixture,
  available: Weights,
) -> Bool {
  named = projection.stopped_by
  (projection.days + 1) * mixture.landed.kg(named) > available.kg(named) * mixture.days
    and every species: Species {
      projection.days * mixture.landed.kg(species) <= available.kg(species) * mixture.days
    }
}

// Every species that runs out first is named, once, and no other is.
pub spec fn names_all_that_run_out(
  projection: Projection,
  mixture: Mixture,
  available: Weights,
) -> Bool {
  projection.exhausted
      == Species.all.filter(species => runs_out_first(species, mixture.landed, available))
    and projection.exhausted.has(projection.stopped_by)
}

// The boats catch this species, and no allowance would be gone before its own.
spec fn runs_out_first(species: Species, rates: Weights, available: Weights) -> Bool {
  rates.kg(species) > 0 and every other: Species {
    available.kg(species) * rates.kg(other) <= available.kg(other) * rates.kg(species)
  }
}

// Rounding a catch down never makes a species look used up when it isn't, or hides one that is.
proof fn only_a_tie_leaves_nothing(
  first: Species,
  species: Species,
  rates: Weights,
  available: Weights,
) {
  require runs_out_first(first, rates, available) and rates.kg(species) > 0
  claim runs_out_first(species, rates, available)
    == (available.kg(first) * rates.kg(species) / rates.kg(first) == available.kg(species))
}
