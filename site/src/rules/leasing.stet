import ./lemmas {
  any_first_will_do, the_part_stops_with_the_whole, more_quota_goes_as_far,
  rounding_up_gives_the_usable_part, just_enough_spares_little, the_named_limit_stops_the_boats,
}
import ./mixture { Mixture }
import ./money { Pounds, total_lease_cost, total_sale_value }
import ./projection { Projection, project, stops_at_first_limit }
import ./room { Limit, Room }
import ./species { Kg, Species, Weights }

// Some leases, and what they change from fishing in the same way without them.
pub data Deal {
  leased: Weights,
  projection: Projection,
  extra_days: Int,
  extra_catch: Weights,
  extra_value: Pounds,
  cost: Pounds,
}

pub fn Deal.gain(self) -> Pounds {
  claim result + @cost == @extra_value

  @extra_value - @cost
}

// A deal's figures are the differences between the projections with its leases and without them.
// All of a lease is paid for, whether or not it's used.
pub spec fn is_fairly_appraised(deal: Deal, mixture: Mixture, room: Room) -> Bool {
  before = project(mixture, room) else return false
  after = project(mixture, room.plus(deal.leased)) else return false
  deal.projection == after
    and before.days + deal.extra_days == after.days
    and total_sale_value(before.caught) + deal.extra_value == total_sale_value(after.caught)
    and deal.cost == total_lease_cost(deal.leased)
    and every species: Species {
      before.caught.kg(species) + deal.extra_catch.kg(species) == after.caught.kg(species)
    }
}

pub fn appraise(mixture: Mixture, room: Room, leased: Weights) -> Deal {
  require not mixture.landed.is_empty()
  claim result.leased == leased and is_fairly_appraised(result, mixture, room)
  claim stops_at_first_limit(result.projection, mixture, room.plus(leased))

  // A lease never ends the season sooner, and never lowers what the catch sells for.
  claim result.extra_days >= 0 and result.extra_value >= 0

  before = stop(mixture, room)
  after = stop(mixture, room.plus(leased))
  proof more_quota_goes_as_far(mixture, room, before, room.plus(leased), after)
  Deal {
    leased,
    projection: after,
    extra_days: after.days - before.days,
    extra_catch: Weights.by(species => after.caught.kg(species) - before.caught.kg(species)),
    extra_value: total_sale_value(after.caught) - total_sale_value(before.caught),
    cost: total_lease_cost(leased),
  }
}

pub fn stop(mixture: Mixture, room: Room) -> Projection {
  require not mixture.landed.is_empty()
  claim project(mixture, room) == result
  claim stops_at_first_limit(result, mixture, room)

  project(mixture, room) else panic("a mixture that catches something has a projection")
}

// With these leases added to the room, the boats are using this limit up, and no other would be
// gone before it.
pub spec fn stops_the_boats(limit: Limit, leased: Weights, mixture: Mixture, room: Room) -> Bool {
  (left, rate) = (limit.left_in(room) + limit.leased_in(leased), limit.used_by(mixture))
  rate > 0 and left * mixture.days <= room.days * rate and every species: Species {
    left * mixture.landed.kg(species) <= (room.quota.kg(species) + leased.kg(species)) * rate
  }
}

// A part of some leases has, of each species, just enough to last until the whole of them would
// stop the boats.
pub spec fn is_usable_part(part: Weights, leased: Weights, mixture: Mixture, room: Room) -> Bool {
  part.fits_in(leased) and any first: Limit { lasts_until(first, part, leased, mixture, room) }
}

pub spec fn lasts_until(
  first: Limit,
  part: Weights,
  leased: Weights,
  mixture: Mixture,
  room: Room,
) -> Bool {
  left = first.left_in(room) + first.leased_in(leased)
  stops_the_boats(first, leased, mixture, room) and every species: Species {
    is_just_enough(
      part.kg(species),
      room.quota.kg(species),
      left * mixture.landed.kg(species),
      first.used_by(mixture),
    )
  }
}

// Whether a lease is the least that brings what's owned up to `top / bottom` kilograms.
pub spec fn is_just_enough(lease: Int, owned: Int, top: Int, bottom: Int) -> Bool {
  opaque

  (owned + lease) * bottom >= top and (lease == 0 or (owned + lease - 1) * bottom < top)
}

// Cuts some leases down to the part that the boats could use before they're stopped.
pub fn usable_part(mixture: Mixture, room: Room, leased: Weights) -> Weights {
  require not mixture.landed.is_empty()
  claim is_usable_part(result, leased, mixture, room)

  available = room.plus(leased)
  stopped_by = stop(mixture, available).stopped_by
  (left, rate) = (stopped_by.left_in(available), stopped_by.used_by(mixture))

  // This rounds up, since a lease that was a part of a kilogram short would run out first itself.
  needed = Weights.by(species => (left * mixture.landed.kg(species)).ceil_div(rate))
  usable = Weights.by(species => max(needed.kg(species) - room.quota.kg(species), 0))
  proof the_named_limit_stops_the_boats(stopped_by, leased, mixture, room)
  proof rounding_up_gives_the_usable_part(stopped_by, left, needed, usable, leased, mixture, room)
  usable
}

// Giving back the rest of some leases loses no fish and no days, and leaves at most a kilogram of
// any species that's still leased.
pub proof fn the_usable_part_loses_nothing(
  mixture: Mixture,
  room: Room,
  leased: Weights,
  whole: Projection,
  usable: Weights,
  part: Projection,
) {
  require is_usable_part(usable, leased, mixture, room)
  require stops_at_first_limit(whole, mixture, room.plus(leased))
  require stops_at_first_limit(part, mixture, room.plus(usable))
  claim part.caught == whole.caught and part.days == whole.days
  claim has_little_to_spare(usable, part)

  spec first = whole.stopped_by
  the_named_limit_stops_the_boats(first, leased, mixture, room)
  any_first_will_do(first, usable, leased, mixture, room)
  the_part_stops_with_the_whole(first, usable, leased, mixture, room)
  more_quota_goes_as_far(mixture, room.plus(usable), part, room.plus(leased), whole)
  more_quota_goes_as_far(mixture, room.plus(leased), whole, room.plus(usable), part)
  prove every species: Species { usable.kg(species) == 0 or part.uncaught.kg(species) <= 1 } by {
    just_enough_spares_little(
      usable.kg(species),
      room.quota.kg(species),
      (first.left_in(room) + first.leased_in(leased)) * mixture.landed.kg(species),
      first.used_by(mixture),
    )
  }
}

pub spec fn has_little_to_spare(leased: Weights, projection: Projection) -> Bool {
  every species: Species {
    leased.kg(species) == 0 or projection.uncaught.kg(species) <= 1
  }
}

// What leasing one species can do, with any other leases as they are. The catch grows in a straight
// line from `without` to `useful`, and from there to `whole_offer` only the cost does.
pub data Curve { without: Deal, useful: Deal, whole_offer: Deal }

pub fn curve(
  mixture: Mixture,
  room: Room,
  leased: Weights,
  species: Species,
  on_offer: Kg,
) -> Curve {
  require not mixture.landed.is_empty()
  claim result.without.leased.kg(species) == 0 and result.whole_offer.leased.kg(species) == on_offer
  claim result.useful.leased.kg(species)
    == usable_part(mixture, room, result.whole_offer.leased).kg(species)
  claim every corner in [result.without, result.useful, result.whole_offer] {
    is_fairly_appraised(corner, mixture, room) and every other: Species {
      other == species or corner.leased.kg(other) == leased.kg(other)
    }
  }

  whole_offer = leased.replacing(species, on_offer)
  useful_kg = usable_part(mixture, room, whole_offer).kg(species)
  Curve {
    without: appraise(mixture, room, leased.replacing(species, 0)),
    useful: appraise(mixture, room, leased.replacing(species, useful_kg)),
    whole_offer: appraise(mixture, room, whole_offer),
  }
}
