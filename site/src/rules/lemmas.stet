// Steps that the proofs about leases share. None of this runs.
import ./leasing { is_just_enough, is_usable_part, lasts_until, stops_the_boats }
import ./mixture { Mixture }
import ./projection { Projection, is_reached_first, stops_at_first_limit }
import ./room { Limit, Room }
import ./species { Species, Weights }

pub spec fn goes_as_far(one: Projection, other: Projection) -> Bool {
  one.days >= other.days
    and every species: Species { one.caught.kg(species) >= other.caught.kg(species) }
}

// A projection goes as far as another if the limit that stops it would last until the other
// stops.
pub proof fn more_quota_goes_as_far(
  mixture: Mixture,
  less: Room,
  sooner: Projection,
  more: Room,
  later: Projection,
) {
  require stops_at_first_limit(sooner, mixture, less)
  require stops_at_first_limit(later, mixture, more)
  require later.stopped_by.left_in(less) <= later.stopped_by.left_in(more)
    or sooner.stopped_by.left_in(less) * later.stopped_by.used_by(mixture)
      <= later.stopped_by.left_in(more) * sooner.stopped_by.used_by(mixture)
  claim goes_as_far(later, sooner)

  spec (a, b) = (sooner.stopped_by.left_in(less), sooner.stopped_by.used_by(mixture))
  spec (c, d) = (later.stopped_by.left_in(more), later.stopped_by.used_by(mixture))

  // The sooner projection stops at a / b of the mixture and the later at c / d, which is no less.
  prove a * d <= c * b
  rounding_down_keeps_order(a, b, c, d, mixture.days)
  prove every species: Species {
    a * mixture.landed.kg(species) / b <= c * mixture.landed.kg(species) / d
  } by {
    rounding_down_keeps_order(a, b, c, d, mixture.landed.kg(species))
  }
}

// If a / b is at most x / y, and that's at most c / d, then so is a / b.
pub proof fn fractions_keep_order(a: Int, b: Int, x: Int, y: Int, c: Int, d: Int) {
  require b > 0 and y > 0 and d > 0 and a * y <= x * b and x * d <= c * y
  claim a * d <= c * b
}

// If a / b is at most c / d, then it still is when both are scaled and rounded down.
proof fn rounding_down_keeps_order(a: Int, b: Int, c: Int, d: Int, scale: Int) {
  require a >= 0 and b > 0 and c >= 0 and d > 0 and scale >= 0 and a * d <= c * b
  claim a * scale / b <= c * scale / d

  prove a * scale / b * b <= a * scale
}

pub proof fn the_named_limit_stops_the_boats(
  named: Limit,
  leased: Weights,
  mixture: Mixture,
  room: Room,
) {
  require is_reached_first(named, mixture, room.plus(leased))
  claim stops_the_boats(named, leased, mixture, room)

  spec whole = room.plus(leased)
  prove named.left_in(whole) == named.left_in(room) + named.leased_in(leased)
  prove whole.days == room.days
  prove every species: Species {
    whole.quota.kg(species) == room.quota.kg(species) + leased.kg(species)
  }
}

pub proof fn rounding_up_gives_the_usable_part(
  first: Limit,
  left: Int,
  needed: Weights,
  part: Weights,
  leased: Weights,
  mixture: Mixture,
  room: Room,
) {
  spec rate = first.used_by(mixture)

  require stops_the_boats(first, leased, mixture, room)
  require left == first.left_in(room) + first.leased_in(leased)
  require every species: Species {
    needed.kg(species) == (left * mixture.landed.kg(species)).ceil_div(rate)
  }

  require every species: Species {
    part.kg(species) == max(needed.kg(species) - room.quota.kg(species), 0)
  }

  claim part.fits_in(leased) and lasts_until(first, part, leased, mixture, room)

  prove every species: Species {
    part.kg(species) <= leased.kg(species)
      and is_just_enough(
        part.kg(species),
        room.quota.kg(species),
        left * mixture.landed.kg(species),
        rate,
      )
  }
}

pub proof fn just_enough_spares_little(lease: Int, owned: Int, top: Int, bottom: Int) {
  require top >= 0 and bottom > 0 and is_just_enough(lease, owned, top, bottom)
  claim lease == 0 or owned + lease - top / bottom <= 1
}

// It doesn't matter which of the limits that are reached first a usable part is measured against.
pub proof fn any_first_will_do(
  first: Limit,
  part: Weights,
  leased: Weights,
  mixture: Mixture,
  room: Room,
) {
  require stops_the_boats(first, leased, mixture, room)
  require is_usable_part(part, leased, mixture, room)
  claim lasts_until(first, part, leased, mixture, room)
}

// All of the limit that stops the boats is usable, and it still stops them.
pub proof fn the_part_stops_with_the_whole(
  first: Limit,
  part: Weights,
  leased: Weights,
  mixture: Mixture,
  room: Room,
) {
  require part.fits_in(leased) and lasts_until(first, part, leased, mixture, room)
  claim first.leased_in(part) == first.leased_in(leased)
    and stops_the_boats(first, part, mixture, room)
}
