// What a suggested plan has to be. Whatever a search proposes is decided on here, by the same whole
// kilograms and pounds that the page shows.
import ./leases { Leases }
import ./mixture { Mixture }
import ./money { Pounds }
import ./reckoning { needs_of, reckon }
import ./sailing_plan { SailingPlan }
import ./season { Season }
import ./species { Species }
import ./trips { Pair }

pub data Suggestion { plan: SailingPlan, leases: Leases, profit: Pounds }

// The plan finishes, clears the profit that's given, and sails only pairs that have five trips. It
// has the leases that were to be kept, or else the fewest kilograms that it needs.
pub spec fn may_be_suggested(
  suggestion: Suggestion,
  season: Season,
  rates: [(Pair, Mixture)],
  kept: Leases?,
) -> Bool {
  needs = needs_of(suggestion.plan, rates)
  reckoning = reckon(season, needs, suggestion.leases.taken)
  reckoning.cut_short_on is none
    and suggestion.profit == reckoning.profit()
    and (every (pair, rate) in rates { rate.trips >= 5 or suggestion.plan.days(pair) == 0 })
    and if kept is some(leases) {
      suggestion.leases == leases
    } else {
      every species: Species {
        suggestion.leases.taken.kg(species)
          == max(needs.quota.kg(species) - season.remaining.kg(species), 0)
      }
    }
}

// Gives none for a plan that mustn't be suggested.
pub fn judge(
  plan: SailingPlan,
  season: Season,
  rates: [(Pair, Mixture)],
  kept: Leases?,
) -> Suggestion? {
  claim if result is some(suggestion) {
    suggestion.plan == plan and may_be_suggested(suggestion, season, rates, kept)
  }

  if rates.any(((pair, rate)) => rate.is_thin() and plan.days(pair) > 0) { return none }
  needs = needs_of(plan, rates)
  leases = kept else Leases(needs.quota.beyond(season.remaining))
  reckoning = reckon(season, needs, leases.taken)
  if reckoning.cut_short_on is not none { return none }
  Suggestion { plan, leases, profit: reckoning.profit() }
}
