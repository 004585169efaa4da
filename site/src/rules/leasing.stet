import ./calendar { fits_in_year }
import ./lemmas {
  any_first_will_do, the_part_stops_with_the_whole, more_quota_goes_as_far,
  rounding_up_gives_the_usable_part, just_enough_spares_little,
}
import ./mixture { Mixture }
import ./money { Pounds, total_lease_cost, total_sale_value }
import ./projection { Projection, project, stops_at_first_exhausted }
import ./season { Season }
import ./species { Kg, Species, Weights }

// Some leases, and what they change from fishing in the same way without them.
pub data Deal {
  leased: Weights,
  projection: Projection,
  extra_days: Int,
  extra_catch: Weights,
  extra_value: Pounds,
  cost: Pounds,
}

pub fn Deal.gain(self) -> Pounds {
  claim result + @cost == @extra_value

  @extra_value - @cost
}

// How much of what a deal unlocks would be landed after 31 December, at the fleet's pace.
pub type Lateness = in_time | partly_late | all_late

pub fn Deal.lateness(self, season: Season) -> Lateness {
  // The 122 days from September to December have room for 122 / 243 of the days fished so far.
  spec room = 122 * season.trips.sum(trip => trip.days)
  claim if 0 <= @extra_days <= @projection.days {
    (result == :in_time) == (@projection.days * 243 < room)
      and (result == :all_late) == ((@projection.days - @extra_days) * 243 >= room)
  }

  if fits_in_year(season, @projection.days) { return :in_time }
  if fits_in_year(season, @projection.days - @extra_days) { :partly_late } else { :all_late }
}

// A deal's figures are the differences between the projections with its leases and without them.
// All of a lease is paid for, whether or not it's used.
pub spec fn is_fairly_appraised(deal: Deal, mixture: Mixture, remaining: Weights) -> Bool {
  before = project(mixture, remaining) else return false
  after = project(mixture, remaining.plus(deal.leased)) else return false
  deal.projection == after
    and before.days + deal.extra_days == after.days
    and total_sale_value(before.caught) + deal.extra_value == total_sale_value(after.caught)
    and deal.cost == total_lease_cost(deal.leased)
    and every species: Species {
      before.caught.kg(species) + deal.extra_catch.kg(species) == after.caught.kg(species)
    }
}

pub fn appraise(mixture: Mixture, remaining: Weights, leased: Weights) -> Deal {
  require not mixture.landed.is_empty()
  claim result.leased == leased and is_fairly_appraised(result, mixture, remaining)
  claim stops_at_first_exhausted(result.projection, mixture, remaining.plus(leased))

  // A lease never ends the season sooner, and never lowers what the catch sells for.
  claim result.extra_days >= 0 and result.extra_value >= 0

  before = stop(mixture, remaining)
  after = stop(mixture, remaining.plus(leased))
  proof more_quota_goes_as_far(mixture, remaining, before, remaining.plus(leased), after)
  Deal {
    leased,
    projection: after,
    extra_days: after.days - before.days,
    extra_catch: Weights.by(species => after.caught.kg(species) - before.caught.kg(species)),
    extra_value: total_sale_value(after.caught) - total_sale_value(before.caught),
    cost: total_lease_cost(leased),
  }
}

pub fn stop(mixture: Mixture, available: Weights) -> Projection {
  require not mixture.landed.is_empty()
  claim project(mixture, available) == result
  claim stops_at_first_exhausted(result, mixture, available)

  project(mixture, available) else panic("a mixture that catches something runs out")
}

// With these leases added to what remains, the boats catch this species and no other runs out
// sooner.
pub spec fn stops_the_boats(
  species: Species,
  leased: Weights,
  rates: Weights,
  remaining: Weights,
) -> Bool {
  rates.kg(species) > 0 and every other: Species {
    (remaining.kg(species) + leased.kg(species)) * rates.kg(other)
      <= (remaining.kg(other) + leased.kg(other)) * rates.kg(species)
  }
}

// A part of some leases has, of each species, just enough to last until the whole of them would
// stop the boats.
pub spec fn is_usable_part(
  part: Weights,
  leased: Weights,
  rates: Weights,
  remaining: Weights,
) -> Bool {
  part.fits_in(leased) and any first: Species { lasts_until(first, part, leased, rates, remaining) }
}

pub spec fn lasts_until(
  first: Species,
  part: Weights,
  leased: Weights,
  rates: Weights,
  remaining: Weights,
) -> Bool {
  limit = remaining.kg(first) + leased.kg(first)
  stops_the_boats(first, leased, rates, remaining) and every species: Species {
    is_just_enough(
      part.kg(species),
      remaining.kg(species),
      limit * rates.kg(species),
      rates.kg(first),
    )
  }
}

// Whether a lease is the least that brings what's owned up to `top / bottom` kilograms.
pub spec fn is_just_enough(lease: Int, owned: Int, top: Int, bottom: Int) -> Bool {
  opaque

  (owned + lease) * bottom >= top and (lease == 0 or (owned + lease - 1) * bottom < top)
}

// Cuts some leases down to the part that the boats could use before they're stopped.
pub fn usable_part(mixture: Mixture, remaining: Weights, leased: Weights) -> Weights {
  require not mixture.landed.is_empty()
  claim is_usable_part(result, leased, mixture.landed, remaining)

  available = remaining.plus(leased)
  stopped_by = stop(mixture, available).stopped_by
  (limit, rate) = (available.kg(stopped_by), mixture.landed.kg(stopped_by))

  // This rounds up, since a lease that was a part of a kilogram short would run out first itself.
  needed = Weights.by(species => (limit * mixture.landed.kg(species)).ceil_div(rate))
  usable = Weights.by(species => max(needed.kg(species) - remaining.kg(species), 0))
  proof rounding_up_gives_the_usable_part(
    stopped_by, limit, needed, usable, leased, mixture.landed, remaining,
  )
  usable
}

// Giving back the rest of some leases loses no fish and no days, and leaves at most a kilogram of
// any species that's still leased.
pub proof fn the_usable_part_loses_nothing(
  mixture: Mixture,
  remaining: Weights,
  leased: Weights,
  whole: Projection,
  usable: Weights,
  part: Projection,
) {
  require is_usable_part(usable, leased, mixture.landed, remaining)
  require stops_at_first_exhausted(whole, mixture, remaining.plus(leased))
  require stops_at_first_exhausted(part, mixture, remaining.plus(usable))
  claim part.caught == whole.caught and part.days == whole.days
  claim has_little_to_spare(usable, part)

  spec (rates, first) = (mixture.landed, whole.stopped_by)
  any_first_will_do(first, usable, leased, rates, remaining)
  the_part_stops_with_the_whole(first, usable, leased, rates, remaining)
  more_quota_goes_as_far(mixture, remaining.plus(usable), part, remaining.plus(leased), whole)
  more_quota_goes_as_far(mixture, remaining.plus(leased), whole, remaining.plus(usable), part)
  prove every species: Species { usable.kg(species) == 0 or part.uncaught.kg(species) <= 1 } by {
    just_enough_spares_little(
      usable.kg(species),
      remaining.kg(species),
      (remaining.kg(first) + leased.kg(first)) * rates.kg(species),
      rates.kg(first),
    )
  }
}

pub spec fn has_little_to_spare(leased: Weights, projection: Projection) -> Bool {
  every species: Species {
    leased.kg(species) == 0 or projection.uncaught.kg(species) <= 1
  }
}

// What leasing one species can do, with any other leases as they are. The catch grows in a straight
// line from `without` to `useful`, and from there to `whole_offer` only the cost does.
pub data Curve { without: Deal, useful: Deal, whole_offer: Deal }

pub fn curve(
  mixture: Mixture,
  remaining: Weights,
  leased: Weights,
  species: Species,
  on_offer: Kg,
) -> Curve {
  require not mixture.landed.is_empty()
  claim result.without.leased.kg(species) == 0 and result.whole_offer.leased.kg(species) == on_offer
  claim result.useful.leased.kg(species)
    == usable_part(mixture, remaining, result.whole_offer.leased).kg(species)
  claim every corner in [result.without, result.useful, result.whole_offer] {
    is_fairly_appraised(corner, mixture, remaining) and every other: Species {
      other == species or corner.leased.kg(other) == leased.kg(other)
    }
  }

  whole_offer = leased.replacing(species, on_offer)
  useful_kg = usable_part(mixture, remaining, whole_offer).kg(species)
  Curve {
    without: appraise(mixture, remaining, leased.replacing(species, 0)),
    useful: appraise(mixture, remaining, leased.replacing(species, useful_kg)),
    whole_offer: appraise(mixture, remaining, whole_offer),
  }
}
