// Steps that the proofs about leases share. None of this runs.
import ./mixture { Mixture }
import ./projection { Projection, stops_at_first_exhausted }
import ./species { Species, Weights }

pub spec fn goes_as_far(one: Projection, other: Projection) -> Bool {
  one.days >= other.days
    and every species: Species { one.caught.kg(species) >= other.caught.kg(species) }
}

// A projection goes as far as another if it has at least as much of the species that stops it.
pub proof fn more_quota_goes_as_far(
  mixture: Mixture,
  less: Weights,
  sooner: Projection,
  more: Weights,
  later: Projection,
) {
  require stops_at_first_exhausted(sooner, mixture, less)
  require stops_at_first_exhausted(later, mixture, more)
  require less.kg(later.stopped_by) <= more.kg(later.stopped_by)
  claim goes_as_far(later, sooner)

  spec (a, b) = (less.kg(sooner.stopped_by), mixture.landed.kg(sooner.stopped_by))
  spec (c, d) = (more.kg(later.stopped_by), mixture.landed.kg(later.stopped_by))

  // The sooner projection stops at a / b of the mixture and the later at c / d, which is no less.
  prove a * d <= c * b
  rounding_down_keeps_order(a, b, c, d, mixture.days)
  prove every species: Species {
    a * mixture.landed.kg(species) / b <= c * mixture.landed.kg(species) / d
  } by {
    rounding_down_keeps_order(a, b, c, d, mixture.landed.kg(species))
  }
}

// If a / b is at most c / d, then it still is when both are scaled and rounded down.
proof fn rounding_down_keeps_order(a: Int, b: Int, c: Int, d: Int, scale: Int) {
  require a >= 0 and b > 0 and c >= 0 and d > 0 and scale >= 0 and a * d <= c * b
  claim a * scale / b <= c * scale / d

  prove a * scale / b * b <= a * scale
}

pub proof fn rounding_up_stays_within(a: Int, b: Int, limit: Int) {
  require a >= 0 and b > 0 and a <= limit * b
  claim a.ceil_div(b) <= limit
}
