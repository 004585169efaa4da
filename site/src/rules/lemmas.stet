// Steps that the proofs about leases share. None of this runs.
import ./leasing { is_just_enough, is_usable_part, lasts_until, stops_the_boats }
import ./mixture { Mixture }
import ./projection { Projection, stops_at_first_exhausted }
import ./species { Species, Weights }

pub spec fn goes_as_far(one: Projection, other: Projection) -> Bool {
  one.days >= other.days
    and every species: Species { one.caught.kg(species) >= other.caught.kg(species) }
}

// A projection goes as far as another if the species that stops it would last until the other
// stops.
pub proof fn more_quota_goes_as_far(
  mixture: Mixture,
  less: Weights,
  sooner: Projection,
  more: Weights,
  later: Projection,
) {
  require stops_at_first_exhausted(sooner, mixture, less)
  require stops_at_first_exhausted(later, mixture, more)
  require less.kg(later.stopped_by) <= more.kg(later.stopped_by)
    or less.kg(sooner.stopped_by) * mixture.landed.kg(later.stopped_by)
      <= more.kg(later.stopped_by) * mixture.landed.kg(sooner.stopped_by)
  claim goes_as_far(later, sooner)

  spec (a, b) = (less.kg(sooner.stopped_by), mixture.landed.kg(sooner.stopped_by))
  spec (c, d) = (more.kg(later.stopped_by), mixture.landed.kg(later.stopped_by))

  // The sooner projection stops at a / b of the mixture and the later at c / d, which is no less.
  prove a * d <= c * b
  rounding_down_keeps_order(a, b, c, d, mixture.days)
  prove every species: Species {
    a * mixture.landed.kg(species) / b <= c * mixture.landed.kg(species) / d
  } by {
    rounding_down_keeps_order(a, b, c, d, mixture.landed.kg(species))
  }
}

// If a / b is at most c / d, then it still is when both are scaled and rounded down.
proof fn rounding_down_keeps_order(a: Int, b: Int, c: Int, d: Int, scale: Int) {
  require a >= 0 and b > 0 and c >= 0 and d > 0 and scale >= 0 and a * d <= c * b
  claim a * scale / b <= c * scale / d

  prove a * scale / b * b <= a * scale
}

pub proof fn rounding_up_gives_the_usable_part(
  first: Species,
  limit: Int,
  needed: Weights,
  part: Weights,
  leased: Weights,
  rates: Weights,
  remaining: Weights,
) {
  spec rate = rates.kg(first)

  require stops_the_boats(first, leased, rates, remaining)
  require limit == remaining.kg(first) + leased.kg(first)
  require every species: Species {
    needed.kg(species) == (limit * rates.kg(species)).ceil_div(rate)
  }

  require every species: Species {
    part.kg(species) == max(needed.kg(species) - remaining.kg(species), 0)
  }

  claim part.fits_in(leased) and lasts_until(first, part, leased, rates, remaining)

  prove every species: Species {
    part.kg(species) <= leased.kg(species)
      and is_just_enough(part.kg(species), remaining.kg(species), limit * rates.kg(species), rate)
  }
}

pub proof fn just_enough_spares_little(lease: Int, owned: Int, top: Int, bottom: Int) {
  require top >= 0 and bottom > 0 and is_just_enough(lease, owned, top, bottom)
  claim lease == 0 or owned + lease - top / bottom <= 1
}

// It doesn't matter which of the species that run out first a usable part is measured against.
pub proof fn any_first_will_do(
  first: Species,
  part: Weights,
  leased: Weights,
  rates: Weights,
  remaining: Weights,
) {
  require stops_the_boats(first, leased, rates, remaining)
  require is_usable_part(part, leased, rates, remaining)
  claim lasts_until(first, part, leased, rates, remaining)
}

// All of the species that runs out is usable, and it still runs out first.
pub proof fn the_part_stops_with_the_whole(
  first: Species,
  part: Weights,
  leased: Weights,
  rates: Weights,
  remaining: Weights,
) {
  require part.fits_in(leased) and lasts_until(first, part, leased, rates, remaining)
  claim part.kg(first) == leased.kg(first) and stops_the_boats(first, part, rates, remaining)
}
