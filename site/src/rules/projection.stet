import ./mixture { Mixture }
import ./room { Limit, Room }
import ./species { Species, Weights }

// How things stand when the first allowance runs out or the year ends, whichever is sooner. Days
// and kilograms are whole, and are rounded down so that they never overrun either.
pub data Projection {
  // The species that are used up when the boats stop. That's none if the year ends first, and more
  // than one only in an exact tie.
  exhausted: List<Species>,
  // The first of those, or else the year's end.
  stopped_by: Limit,
  days: Int,
  caught: Weights,
  uncaught: Weights,
}

// Compares the times that two allowances last, by multiplying across so that nothing is rounded.
fn runs_out_before(one: Species, other: Species, rates: Weights, available: Weights) -> Bool {
  available.kg(one) * rates.kg(other) < available.kg(other) * rates.kg(one)
}

// In a tie, this gives the species that's listed first.
pub fn first_exhausted(rates: Weights, available: Weights) -> Species? {
  claim (result is none) == rates.is_empty()
  claim if result is some(first) {
    rates.kg(first) > 0 and every other: Species {
      available.kg(first) * rates.kg(other) <= available.kg(other) * rates.kg(first)
    }
  }

  var first: Species? = none
  for at, species in Species.all {
    invariant if first is some(soonest) { rates.kg(soonest) > 0 }
    invariant every seen: Species {
      if Int(seen) < at and rates.kg(seen) > 0 {
        first is some(soonest)
          and available.kg(soonest) * rates.kg(seen) <= available.kg(seen) * rates.kg(soonest)
      }
    }

    if rates.kg(species) == 0 { continue }
    if first is some(soonest) and not runs_out_before(species, soonest, rates, available) {
      continue
    }

    first = species
  }

  first
}

// A species that runs out just as the year ends is what stops the boats.
fn first_reached(mixture: Mixture, room: Room) -> Limit? {
  claim (result is none) == mixture.landed.is_empty()
  claim if result is some(first) { is_reached_first(first, mixture, room) }
  claim if result == Limit.year_end {
    every species: Species { not is_reached_first(:allowance(species), mixture, room) }
  }

  species = try first_exhausted(mixture.landed, room.quota)
  outlasts_the_year = room.quota.kg(species) * mixture.days > room.days * mixture.landed.kg(species)
  if outlasts_the_year { Limit.year_end } else { Limit.allowance(species) }
}

// Runs a mixture forward until there's no room for more. One that catches nothing has no
// projection.
pub fn project(mixture: Mixture, room: Room) -> Projection? {
  claim (result is none) == mixture.landed.is_empty()
  claim if result is some(projection) { stops_at_first_limit(projection, mixture, room) }
  claim if result is some(projection) { is_safe_to_follow(projection, mixture, room) }
  claim if result is some(projection) { names_all_that_run_out(projection, mixture, room) }

  rates = mixture.landed
  stopped_by = try first_reached(mixture, room)
  (left, rate) = (stopped_by.left_in(room), stopped_by.used_by(mixture))
  caught = Weights.by(species => left * rates.kg(species) / rate)
  uncaught = Weights.by(species => room.quota.kg(species) - caught.kg(species))
  prove every species: Species {
    is_reached_first(:allowance(species), mixture, room)
      == (rates.kg(species) > 0 and uncaught.kg(species) == 0)
  } by {
    if rates.kg(species) > 0 {
      only_a_tie_leaves_nothing(stopped_by, :allowance(species), mixture, room)
    }
  }

  exhausted = Species.all.filter(species => rates.kg(species) > 0 and uncaught.kg(species) == 0)
  Projection { exhausted, stopped_by, days: left * mixture.days / rate, caught, uncaught }
}

// The boats fish in the mixture's proportions until the limit that's named is used up, and no other
// would have been sooner.
pub spec fn stops_at_first_limit(projection: Projection, mixture: Mixture, room: Room) -> Bool {
  left = projection.stopped_by.left_in(room)
  rate = projection.stopped_by.used_by(mixture)
  is_reached_first(projection.stopped_by, mixture, room)
    and projection.days == left * mixture.days / rate
    and every species: Species {
      projection.caught.kg(species) == left * mixture.landed.kg(species) / rate
        and projection.caught.kg(species) + projection.uncaught.kg(species)
          == room.quota.kg(species)
    }
}

// Boats that fish at the mixture's rate for the days given break no allowance, and no day or fish
// is counted past the room's last day. Nor are they called home early, since one more day would
// break the limit that's named.
pub spec fn is_safe_to_follow(projection: Projection, mixture: Mixture, room: Room) -> Bool {
  named = projection.stopped_by
  (projection.days + 1) * named.used_by(mixture) > named.left_in(room) * mixture.days
    and projection.days <= room.days
    and every species: Species {
      projection.days * mixture.landed.kg(species) <= room.quota.kg(species) * mixture.days
        and projection.caught.kg(species) * mixture.days <= room.days * mixture.landed.kg(species)
    }
}

// Every species that runs out first is named, once, and no other is. The year's end only stops the
// boats if there's none.
pub spec fn names_all_that_run_out(projection: Projection, mixture: Mixture, room: Room) -> Bool {
  projection.exhausted
      == Species.all.filter(species => is_reached_first(:allowance(species), mixture, room))
    and match projection.stopped_by {
      :allowance(species) =>
        projection.exhausted.has(species) and projection.uncaught.kg(species) == 0
      :year_end => projection.exhausted.is_empty() and projection.days == room.days
    }
}

// The boats are using this limit up, and no other would be gone before it.
pub spec fn is_reached_first(limit: Limit, mixture: Mixture, room: Room) -> Bool {
  (left, rate) = (limit.left_in(room), limit.used_by(mixture))
  rate > 0 and left * mixture.days <= room.days * rate and every species: Species {
    left * mixture.landed.kg(species) <= room.quota.kg(species) * rate
  }
}

// Rounding a catch down never makes a species look used up when it isn't, or hides one that is.
proof fn only_a_tie_leaves_nothing(first: Limit, other: Limit, mixture: Mixture, room: Room) {
  require is_reached_first(first, mixture, room) and other.used_by(mixture) > 0
  claim is_reached_first(other, mixture, room)
    == (first.left_in(room) * other.used_by(mixture) / first.used_by(mixture)
      == other.left_in(room))
}
