// The ready-made leases.
import ./leasing {
  Deal, appraise, is_fairly_appraised, is_just_enough, is_usable_part, lasts_until, stop,
  stops_the_boats, usable_part,
}
import ./lemmas {
  any_first_will_do, goes_as_far, more_quota_goes_as_far, the_part_stops_with_the_whole,
}
import ./mixture { Mixture }
import ./projection { Projection, stops_at_first_exhausted }
import ./species { Species, Weights }

// Each step leases the species that stopped the step before, and tops up those that were leased
// already, until the boats meet the next one. It ends when no more of that one is on offer.
pub fn ladder(mixture: Mixture, remaining: Weights, on_offer: Weights) -> List<Deal> {
  require not mixture.landed.is_empty()
  spec rates = mixture.landed
  claim every step in result { step.leased.fits_in(on_offer) }
  claim every step in result { is_fairly_appraised(step, mixture, remaining) }

  // The boats could use all of every step.
  claim every step in result { is_usable_part(step.leased, step.leased, rates, remaining) }
  claim every at, step in result {
    is_next_step(leases_after(result, at), step.leased, rates, remaining, on_offer)
  }

  claim is_dead_end(leases_after(result, result.size), rates, remaining, on_offer)

  var steps = List<Deal>(), offered = Weights {}, previous = Weights {}
  for round, _ in Species.all {
    invariant offered.fits_in(on_offer)
    invariant is_on_the_way(offered, previous, rates, remaining, on_offer)
    invariant round == 0 or is_usable_part(previous, offered, rates, remaining)
    invariant previous == leases_after(steps, steps.size)
    invariant is_dead_end(offered, rates, remaining, on_offer)
      or fully_offered(offered, on_offer) >= round

    species = stop(mixture, remaining.plus(offered)).stopped_by
    spec offered_before = offered
    offered = offered.replacing(species, on_offer.kg(species))
    leased = usable_part(mixture, remaining, offered)
    proof each_round_is_a_step(
      species, offered_before, previous, offered, leased, rates, remaining, on_offer,
    )

    proof each_round_offers_another(species, offered_before, offered, rates, remaining, on_offer)

    // In a tie, leasing one species gets no further until the other is leased too.
    if leased != previous { steps.push(appraise(mixture, remaining, leased)) }
    previous = leased
  }

  proof the_last_round_is_a_dead_end(offered, previous, rates, remaining, on_offer)
  steps
}

spec fn leases_after(steps: [Deal], count: Int) -> Weights {
  if count == 0 { Weights {} } else { steps[count - 1].leased }
}

// A step has more of each species that stopped the one before, and brings in no other. It goes on
// until the boats meet a species that it doesn't lease, or that it has all of.
spec fn is_next_step(
  before: Weights,
  after: Weights,
  rates: Weights,
  remaining: Weights,
  on_offer: Weights,
) -> Bool {
  opaque

  before.fits_in(after)
    and every species: Species {
      if stops_the_boats(species, before, rates, remaining) {
        after.kg(species) > before.kg(species)
      } else {
        before.kg(species) > 0 or after.kg(species) == 0
      }
    }
    and any next: Species {
      stops_the_boats(next, after, rates, remaining)
        and (after.kg(next) == 0 or after.kg(next) == on_offer.kg(next))
    }
}

// No lease can get the boats further, since they have all that's on offer of a species that stops
// them.
spec fn is_dead_end(
  leased: Weights,
  rates: Weights,
  remaining: Weights,
  on_offer: Weights,
) -> Bool {
  opaque

  any species: Species {
    stops_the_boats(species, leased, rates, remaining)
      and leased.kg(species) == on_offer.kg(species)
  }
}

// So the last step catches all that the whole offer could, and there are no steps only if that's
// nothing more.
pub proof fn a_dead_end_goes_as_far_as_the_whole_offer(
  mixture: Mixture,
  remaining: Weights,
  leased: Weights,
  reached: Projection,
  on_offer: Weights,
  furthest: Projection,
) {
  require is_dead_end(leased, mixture.landed, remaining, on_offer)
  require stops_at_first_exhausted(reached, mixture, remaining.plus(leased))
  require stops_at_first_exhausted(furthest, mixture, remaining.plus(on_offer))
  claim goes_as_far(reached, furthest)

  more_quota_goes_as_far(
    mixture,
    remaining.plus(on_offer),
    furthest,
    remaining.plus(leased),
    reached,
  )
}

// The rest of this file is the proof. Each round of the loop either finds a dead end, which stays
// one, or has one more species on offer in full. So six rounds are enough.

spec fn fully_offered(offered: Weights, on_offer: Weights) -> Int {
  Species.all.count(species => offered.kg(species) == on_offer.kg(species))
}

// A species is only offered, in full, once the boats have used all of their own.
spec fn is_on_the_way(
  offered: Weights,
  usable: Weights,
  rates: Weights,
  remaining: Weights,
  on_offer: Weights,
) -> Bool {
  opaque

  (offered == Weights {} and usable == Weights {}
      or is_usable_part(usable, offered, rates, remaining))
    and every species: Species {
      offered.kg(species) == 0
        or offered.kg(species) == on_offer.kg(species)
          and is_used_up(species, offered, rates, remaining)
    }
}

spec fn is_used_up(species: Species, leased: Weights, rates: Weights, remaining: Weights) -> Bool {
  rates.kg(species) > 0 and every other: Species {
    remaining.kg(species) * rates.kg(other)
      <= (remaining.kg(other) + leased.kg(other)) * rates.kg(species)
  }
}

proof fn each_round_is_a_step(
  first: Species,
  offered: Weights,
  before: Weights,
  more: Weights,
  after: Weights,
  rates: Weights,
  remaining: Weights,
  on_offer: Weights,
) {
  require is_on_the_way(offered, before, rates, remaining, on_offer)
  require stops_the_boats(first, offered, rates, remaining)
  require every species: Species {
    more.kg(species) == if species == first { on_offer.kg(species) } else { offered.kg(species) }
  }

  require is_usable_part(after, more, rates, remaining)
  claim is_on_the_way(more, after, rates, remaining, on_offer)
  claim after.fits_in(on_offer)
  claim is_usable_part(after, after, rates, remaining)
  claim after == before or is_next_step(before, after, rates, remaining, on_offer)

  if is_usable_part(before, offered, rates, remaining) {
    any_first_will_do(first, before, offered, rates, remaining)
  }

  prove every next: Species {
    if lasts_until(next, after, more, rates, remaining) {
      is_usable_part(after, after, rates, remaining)
        and (after == before or is_next_step(before, after, rates, remaining, on_offer))
    }
  } by {
    if lasts_until(next, after, more, rates, remaining) {
      the_part_stops_with_the_whole(next, after, more, rates, remaining)
      prove lasts_until(next, after, after, rates, remaining)
      a_larger_offer_is_a_step(
        first, offered, before, next, more, after, rates, remaining, on_offer,
      )
    }
  }
}

proof fn each_round_offers_another(
  first: Species,
  offered: Weights,
  more: Weights,
  rates: Weights,
  remaining: Weights,
  on_offer: Weights,
) {
  require offered.fits_in(on_offer) and stops_the_boats(first, offered, rates, remaining)
  require every species: Species {
    more.kg(species) == if species == first { on_offer.kg(species) } else { offered.kg(species) }
  }

  claim if is_dead_end(offered, rates, remaining, on_offer) {
    is_dead_end(more, rates, remaining, on_offer)
  } else {
    fully_offered(more, on_offer) > fully_offered(offered, on_offer)
  }

  prove every species: Species {
    if stops_the_boats(species, offered, rates, remaining)
        and offered.kg(species) == on_offer.kg(species) {
      stops_the_boats(species, more, rates, remaining)
    }
  }
}

// A larger offer either stops the boats at the same moment, in a tie, or makes a proper step.
proof fn a_larger_offer_is_a_step(
  first: Species,
  offered: Weights,
  before: Weights,
  next: Species,
  more: Weights,
  after: Weights,
  rates: Weights,
  remaining: Weights,
  on_offer: Weights,
) {
  require offered.fits_in(more) and before.fits_in(offered) and after.fits_in(more)
  require lasts_until(first, before, offered, rates, remaining)
  require lasts_until(next, after, more, rates, remaining)
  require more.kg(next) == 0 or more.kg(next) == on_offer.kg(next)
  require every species: Species {
    more.kg(species) == 0 or is_used_up(species, offered, rates, remaining)
  }

  claim after == before or is_next_step(before, after, rates, remaining, on_offer)

  // The boats stopped at a / b of the mixture, and now stop at c / d.
  spec (a, b) = (remaining.kg(first) + offered.kg(first), rates.kg(first))
  spec (c, d) = (remaining.kg(next) + more.kg(next), rates.kg(next))
  prove a * d <= c * b
  the_part_stops_with_the_whole(first, before, offered, rates, remaining)
  prove every species: Species {
    before.kg(species) <= after.kg(species)
      and if a * d == c * b {
        before.kg(species) == after.kg(species)
      } else if stops_the_boats(species, before, rates, remaining) {
        after.kg(species) > before.kg(species)
      } else {
        before.kg(species) > 0 or after.kg(species) == 0
      }
  } by {
    going_further_needs_more(
      before.kg(species),
      after.kg(species),
      remaining.kg(species),
      rates.kg(species),
      a,
      b,
      c,
      d,
    )
    a_tie_is_exact(species, first, before, rates, remaining)
  }
}

proof fn a_tie_is_exact(
  species: Species,
  first: Species,
  leased: Weights,
  rates: Weights,
  remaining: Weights,
) {
  require stops_the_boats(first, leased, rates, remaining)
  claim stops_the_boats(species, leased, rates, remaining)
    == (rates.kg(species) > 0
      and (remaining.kg(species) + leased.kg(species)) * rates.kg(first)
        <= (remaining.kg(first) + leased.kg(first)) * rates.kg(species))
}

// For one species, when the boats stop at c / d of the mixture in place of a / b.
proof fn going_further_needs_more(
  before: Int,
  after: Int,
  owned: Int,
  rate: Int,
  a: Int,
  b: Int,
  c: Int,
  d: Int,
) {
  require before >= 0 and after >= 0 and rate >= 0 and b > 0 and d > 0 and a * d <= c * b
  require is_just_enough(before, owned, a * rate, b) and is_just_enough(after, owned, c * rate, d)
  claim before <= after
  claim if a * d == c * b { before == after }
  claim if a * d < c * b and rate > 0 and (owned + before) * b <= a * rate { before < after }
}

proof fn the_last_round_is_a_dead_end(
  offered: Weights,
  usable: Weights,
  rates: Weights,
  remaining: Weights,
  on_offer: Weights,
) {
  require is_on_the_way(offered, usable, rates, remaining, on_offer)
  require is_usable_part(usable, offered, rates, remaining)
  require is_dead_end(offered, rates, remaining, on_offer) or fully_offered(offered, on_offer) >= 6
  claim is_dead_end(usable, rates, remaining, on_offer)

  prove every first: Species {
    if stops_the_boats(first, offered, rates, remaining) {
      usable.kg(first) == offered.kg(first) and stops_the_boats(first, usable, rates, remaining)
    }
  } by {
    if stops_the_boats(first, offered, rates, remaining) {
      any_first_will_do(first, usable, offered, rates, remaining)
      the_part_stops_with_the_whole(first, usable, offered, rates, remaining)
    }
  }
}
