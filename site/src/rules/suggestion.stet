// The search for a good sailing plan. relaxed.stet proposes plans, branch.stet divides them up, and
// judge.stet decides on each, so the claim here holds whatever the first two do.
import ./branch { Branch }
import ./judge { Suggestion, judge, may_be_suggested }
import ./leases { Leases }
import ./mixture { Mixture }
import ./money { total_lease_cost }
import ./relaxed { Relaxed }
import ./season { Season }
import ./species { Weights }
import ./trips { Pair }

// A suggestion has to be within £5,000 of the best plan. The search stops at half of that, since
// closing the last of the gap takes far longer than the rest.
const close_enough = 2500.0

// With no leases to keep, this chooses those too. It gives none if it finds no plan that clears
// more than staying in port.
//
// It's a branch and bound. If days needn't be whole, the best plan is quick to find, and no whole
// plan can beat it. So that plan is rounded down and judged, and wherever the best so far isn't
// close enough to it, the plans are split in two at one pair's days, and each half is tried in
// turn.
pub fn suggest(season: Season, rates: [(Pair, Mixture)], kept: Leases?) -> Suggestion? {
  claim if result is some(suggestion) {
    may_be_suggested(suggestion, season, rates, kept)
      and suggestion.profit > -total_lease_cost(kept?.taken else Weights {})
  }

  relaxed = Relaxed(season, rates.filter(((_, rate)) => not rate.is_thin()), kept)
  in_port = -total_lease_cost(kept?.taken else Weights {})
  var best: Suggestion? = none
  var branches: List<Branch> = [relaxed.every_plan()]
  loop {
    branch = branches.pop() else break
    ideal = relaxed.ideal_in(branch) else continue
    if judge(relaxed.rounded_down(ideal), season, rates, kept) is some(found)
        and found.profit > (best?.profit else in_port) {
      best = found
    }

    // Staying in port is never close enough, or the page could say that no day pays when one does.
    bar = if best is some(leader) { F64(leader.profit) + close_enough } else { F64(in_port) }
    if ideal.profit > bar {
      branches += branch.halves(ideal.days, relaxed.has_scarce_species())
    }
  }

  best
}
