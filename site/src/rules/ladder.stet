// The ready-made leases.
import ./leasing {
  Deal, appraise, is_fairly_appraised, is_just_enough, is_usable_part, lasts_until, stop,
  stops_the_boats, usable_part,
}
import ./lemmas {
  any_first_will_do, goes_as_far, more_quota_goes_as_far, the_part_stops_with_the_whole,
  the_named_limit_stops_the_boats, fractions_keep_order,
}
import ./mixture { Mixture }
import ./projection { Projection, stops_at_first_limit }
import ./room { Limit, Room }
import ./species { Species, Weights }

// Each step leases the species that stopped the step before, and tops up those that were leased
// already, until the boats meet the next one. It ends when no more of that one is on offer, or the
// year does.
pub fn ladder(mixture: Mixture, room: Room, on_offer: Weights) -> List<Deal> {
  require not mixture.landed.is_empty()
  claim every step in result { step.leased.fits_in(on_offer) }
  claim every step in result { is_fairly_appraised(step, mixture, room) }

  // The boats could use all of every step.
  claim every step in result { is_usable_part(step.leased, step.leased, mixture, room) }
  claim every at, step in result {
    is_next_step(leases_after(result, at), step.leased, mixture, room, on_offer)
  }

  claim is_dead_end(leases_after(result, result.size), mixture, room, on_offer)

  var steps = List<Deal>(), offered = Weights {}, previous = Weights {}
  for round, _ in Species.all {
    // Each species is offered in full or not at all, and `previous` is the usable part of that.
    invariant offered.fits_in(on_offer)
      and is_on_the_way(offered, previous, mixture, room, on_offer)
    invariant round == 0 or is_usable_part(previous, offered, mixture, room)
    invariant previous == leases_after(steps, steps.size)
    invariant is_dead_end(offered, mixture, room, on_offer)
      or fully_offered(offered, on_offer) >= round

    limit = stop(mixture, room.plus(offered)).stopped_by
    proof the_named_limit_stops_the_boats(limit, offered, mixture, room)
    :allowance(species) = limit else break
    spec offered_before = offered
    offered = offered.replacing(species, on_offer.kg(species))
    leased = usable_part(mixture, room, offered)
    proof each_round_is_a_step(
      limit, offered_before, previous, offered, leased, mixture, room, on_offer,
    )

    proof each_round_offers_another(limit, offered_before, offered, mixture, room, on_offer)

    // In a tie, leasing one species gets no further until the other is leased too.
    if leased != previous { steps.push(appraise(mixture, room, leased)) }
    previous = leased
  }

  proof the_last_round_is_a_dead_end(offered, previous, mixture, room, on_offer)
  steps
}

spec fn leases_after(steps: [Deal], count: Int) -> Weights {
  if count == 0 { Weights {} } else { steps[count - 1].leased }
}

// A step has more of each species that stopped the one before, and brings in no other. It goes on
// until the boats meet a species that it doesn't lease or has all of, or the year's end. No step
// follows one that gets there.
spec fn is_next_step(
  before: Weights,
  after: Weights,
  mixture: Mixture,
  room: Room,
  on_offer: Weights,
) -> Bool {
  opaque

  before.fits_in(after)
    and not stops_the_boats(:year_end, before, mixture, room)
    and every species: Species {
      if stops_the_boats(:allowance(species), before, mixture, room) {
        after.kg(species) > before.kg(species)
      } else {
        before.kg(species) > 0 or after.kg(species) == 0
      }
    }
    and any next: Limit {
      stops_the_boats(next, after, mixture, room)
        and (next.leased_in(after) == 0 or next.leased_in(after) == next.leased_in(on_offer))
    }
}

// No lease can get the boats further, since they fish to the year's end, or have all that's on
// offer of a species that stops them.
spec fn is_dead_end(leased: Weights, mixture: Mixture, room: Room, on_offer: Weights) -> Bool {
  opaque

  any limit: Limit {
    stops_the_boats(limit, leased, mixture, room)
      and limit.leased_in(leased) == limit.leased_in(on_offer)
  }
}

// So the last step catches all that the whole offer could, and there are no steps only if that's
// nothing more.
pub proof fn a_dead_end_goes_as_far_as_the_whole_offer(
  mixture: Mixture,
  room: Room,
  leased: Weights,
  reached: Projection,
  on_offer: Weights,
  furthest: Projection,
) {
  require is_dead_end(leased, mixture, room, on_offer)
  require stops_at_first_limit(reached, mixture, room.plus(leased))
  require stops_at_first_limit(furthest, mixture, room.plus(on_offer))
  claim goes_as_far(reached, furthest)

  the_named_limit_stops_the_boats(furthest.stopped_by, on_offer, mixture, room)
  the_named_limit_stops_the_boats(reached.stopped_by, leased, mixture, room)
  spec (a, b) =
    (furthest.stopped_by.left_in(room.plus(on_offer)), furthest.stopped_by.used_by(mixture))
  spec (c, d) = (reached.stopped_by.left_in(room.plus(leased)), reached.stopped_by.used_by(mixture))

  // The whole offer stops at a / b of the mixture, no later than the dead end, which is at c / d.
  prove every end: Limit {
    if stops_the_boats(end, leased, mixture, room)
        and end.leased_in(leased) == end.leased_in(on_offer) {
      a * d <= c * b
    }
  } by {
    fractions_keep_order(
      a,
      b,
      end.left_in(room) + end.leased_in(leased),
      end.used_by(mixture),
      c,
      d,
    )
  }

  more_quota_goes_as_far(mixture, room.plus(on_offer), furthest, room.plus(leased), reached)
}

// The rest of this file is the proof. Each round of the loop either finds a dead end, which stays
// one, or has one more species on offer in full. So six rounds are enough.

spec fn fully_offered(offered: Weights, on_offer: Weights) -> Int {
  Species.all.count(species => offered.kg(species) == on_offer.kg(species))
}

// A species is only offered, in full, once the boats have used all of their own.
spec fn is_on_the_way(
  offered: Weights,
  usable: Weights,
  mixture: Mixture,
  room: Room,
  on_offer: Weights,
) -> Bool {
  opaque

  (offered == Weights {} and usable == Weights {} or is_usable_part(usable, offered, mixture, room))
    and every species: Species {
      offered.kg(species) == 0
        or offered.kg(species) == on_offer.kg(species)
          and is_used_up(species, offered, mixture, room)
    }
}

spec fn is_used_up(species: Species, leased: Weights, mixture: Mixture, room: Room) -> Bool {
  (own, rate) = (room.quota.kg(species), mixture.landed.kg(species))
  rate > 0 and own * mixture.days <= room.days * rate and every other: Species {
    own * mixture.landed.kg(other) <= (room.quota.kg(other) + leased.kg(other)) * rate
  }
}

proof fn each_round_is_a_step(
  first: Limit,
  offered: Weights,
  before: Weights,
  more: Weights,
  after: Weights,
  mixture: Mixture,
  room: Room,
  on_offer: Weights,
) {
  require is_on_the_way(offered, before, mixture, room, on_offer)
  require stops_the_boats(first, offered, mixture, room)
  require every species: Species {
    more.kg(species)
      == if first == :allowance(species) { on_offer.kg(species) } else { offered.kg(species) }
  }

  require is_usable_part(after, more, mixture, room)
  claim is_on_the_way(more, after, mixture, room, on_offer)
  claim after.fits_in(on_offer)
  claim is_usable_part(after, after, mixture, room)
  claim after == before or is_next_step(before, after, mixture, room, on_offer)

  if is_usable_part(before, offered, mixture, room) {
    any_first_will_do(first, before, offered, mixture, room)
  }

  prove every next: Limit {
    if lasts_until(next, after, more, mixture, room) {
      is_usable_part(after, after, mixture, room)
        and (after == before or is_next_step(before, after, mixture, room, on_offer))
    }
  } by {
    if lasts_until(next, after, more, mixture, room) {
      the_part_stops_with_the_whole(next, after, more, mixture, room)
      a_larger_offer_is_a_step(first, offered, before, next, more, after, mixture, room, on_offer)
    }
  }
}

proof fn each_round_offers_another(
  first: Limit,
  offered: Weights,
  more: Weights,
  mixture: Mixture,
  room: Room,
  on_offer: Weights,
) {
  require offered.fits_in(on_offer) and stops_the_boats(first, offered, mixture, room)
  require every species: Species {
    more.kg(species)
      == if first == :allowance(species) { on_offer.kg(species) } else { offered.kg(species) }
  }

  claim if is_dead_end(offered, mixture, room, on_offer) {
    is_dead_end(more, mixture, room, on_offer)
  } else {
    fully_offered(more, on_offer) > fully_offered(offered, on_offer)
  }

  prove every limit: Limit {
    if stops_the_boats(limit, offered, mixture, room)
        and limit.leased_in(offered) == limit.leased_in(on_offer) {
      stops_the_boats(limit, more, mixture, room)
    }
  }
}

// A larger offer either stops the boats at the same moment, in a tie, or makes a proper step.
proof fn a_larger_offer_is_a_step(
  first: Limit,
  offered: Weights,
  before: Weights,
  next: Limit,
  more: Weights,
  after: Weights,
  mixture: Mixture,
  room: Room,
  on_offer: Weights,
) {
  require offered.fits_in(more) and before.fits_in(offered) and after.fits_in(more)
  require lasts_until(first, before, offered, mixture, room)
  require lasts_until(next, after, more, mixture, room)
  require next.leased_in(more) == 0 or next.leased_in(more) == next.leased_in(on_offer)
  require every species: Species {
    more.kg(species) == 0 or is_used_up(species, offered, mixture, room)
  }

  claim after == before or is_next_step(before, after, mixture, room, on_offer)

  // The boats stopped at a / b of the mixture, and now stop at c / d.
  spec (a, b) = (first.left_in(room) + first.leased_in(offered), first.used_by(mixture))
  spec (c, d) = (next.left_in(room) + next.leased_in(more), next.used_by(mixture))
  prove a * d <= c * b
  the_part_stops_with_the_whole(first, before, offered, mixture, room)
  prove every species: Species {
    before.kg(species) <= after.kg(species)
      and if a * d == c * b {
        before.kg(species) == after.kg(species)
      } else if stops_the_boats(:allowance(species), before, mixture, room) {
        after.kg(species) > before.kg(species)
      } else {
        before.kg(species) > 0 or after.kg(species) == 0
      }
  } by {
    going_further_needs_more(
      before.kg(species),
      after.kg(species),
      room.quota.kg(species),
      mixture.landed.kg(species),
      a,
      b,
      c,
      d,
    )
    a_tie_is_exact(species, first, before, mixture, room)
  }
}

proof fn a_tie_is_exact(
  species: Species,
  first: Limit,
  leased: Weights,
  mixture: Mixture,
  room: Room,
) {
  require stops_the_boats(first, leased, mixture, room)
  claim stops_the_boats(:allowance(species), leased, mixture, room)
    == (mixture.landed.kg(species) > 0
      and (room.quota.kg(species) + leased.kg(species)) * first.used_by(mixture)
        <= (first.left_in(room) + first.leased_in(leased)) * mixture.landed.kg(species))
}

// For one species, when the boats stop at c / d of the mixture in place of a / b.
proof fn going_further_needs_more(
  before: Int,
  after: Int,
  owned: Int,
  rate: Int,
  a: Int,
  b: Int,
  c: Int,
  d: Int,
) {
  require before >= 0 and after >= 0 and rate >= 0 and b > 0 and d > 0 and a * d <= c * b
  require is_just_enough(before, owned, a * rate, b) and is_just_enough(after, owned, c * rate, d)
  claim before <= after
  claim if a * d == c * b { before == after }
  claim if a * d < c * b and rate > 0 and (owned + before) * b <= a * rate { before < after }
}

proof fn the_last_round_is_a_dead_end(
  offered: Weights,
  usable: Weights,
  mixture: Mixture,
  room: Room,
  on_offer: Weights,
) {
  require is_on_the_way(offered, usable, mixture, room, on_offer)
  require is_dead_end(offered, mixture, room, on_offer)
    or is_usable_part(usable, offered, mixture, room) and fully_offered(offered, on_offer) >= 6
  claim is_dead_end(usable, mixture, room, on_offer)

  prove every first: Limit {
    if stops_the_boats(first, offered, mixture, room) {
      first.leased_in(usable) == first.leased_in(offered)
        and stops_the_boats(first, usable, mixture, room)
    }
  } by {
    if stops_the_boats(first, offered, mixture, room) and usable != offered {
      any_first_will_do(first, usable, offered, mixture, room)
      the_part_stops_with_the_whole(first, usable, offered, mixture, room)
    }
  }
}
