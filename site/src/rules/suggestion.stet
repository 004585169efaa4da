// The search for a good sailing plan. It proposes plans by floats, and `judge` decides on each by
// the same whole kilograms and pounds that the page shows.
import ./leases { Leases }
import ./made_up { on_offer }
import ./mixture { Mixture }
import ./money { Pounds, total_lease_cost }
import ./reckoning { needs_of, reckon }
import ./sailing_plan { SailingPlan, days_left, no_plan }
import ./season { Season }
import ./simplex { Constraint, best_amounts, dot, noise }
import ./species { Species, Weights }
import ./trips { Gear, Pair }

// The owner allows £5,000. Closing the last of the gap takes far longer than the rest.
const close_enough = 2500.0

// With less of a species than this, the kilograms that rounding might save can be worth more than
// that, and the search would never get close enough unless it counted them strictly.
const scarce_kg = 15_000

pub data Suggestion { plan: SailingPlan, leases: Leases, profit: Pounds }

spec fn is_sound(
  suggestion: Suggestion,
  season: Season,
  rates: [(Pair, Mixture)],
  kept: Leases?,
) -> Bool {
  needs = needs_of(suggestion.plan, rates)
  reckoning = reckon(season, needs, suggestion.leases.taken)
  reckoning.cut_short_on is none
    and suggestion.profit == reckoning.profit()
    and (every (pair, rate) in rates { rate.trips >= 5 or suggestion.plan.days(pair) == 0 })
    and if kept is some(leases) {
      suggestion.leases == leases
    } else {
      every species: Species {
        suggestion.leases.taken.kg(species)
          == max(needs.quota.kg(species) - season.remaining.kg(species), 0)
      }
    }
}

// Gives none for a plan that mustn't be suggested.
fn judge(
  plan: SailingPlan,
  season: Season,
  rates: [(Pair, Mixture)],
  kept: Leases?,
) -> Suggestion? {
  claim if result is some(suggestion) {
    suggestion.plan == plan and is_sound(suggestion, season, rates, kept)
  }

  if rates.any(((pair, rate)) => rate.is_thin() and plan.days(pair) > 0) { return none }
  needs = needs_of(plan, rates)
  leases = kept else Leases(needs.quota.beyond(season.remaining))
  reckoning = reckon(season, needs, leases.taken)
  if reckoning.cut_short_on is not none { return none }
  Suggestion { plan, leases, profit: reckoning.profit() }
}

// With no leases to keep, this chooses those too. It gives none if it finds no plan that clears
// more than staying in port.
//
// It's a branch and bound. If days needn't be whole, the best plan is quick to find, and no whole
// plan can beat it. So that plan is rounded down and judged, and wherever the best so far isn't
// close enough to it, the plans are split in two at one pair's days, and each half is tried in
// turn.
pub fn suggest(season: Season, rates: [(Pair, Mixture)], kept: Leases?) -> Suggestion? {
  claim if result is some(suggestion) {
    is_sound(suggestion, season, rates, kept)
      and suggestion.profit > -total_lease_cost(kept?.taken else Weights {})
  }

  sound = rates.filter(((_, rate)) => not rate.is_thin())
  whole = relaxed(season, sound, kept)
  in_port = -total_lease_cost(kept?.taken else Weights {})
  var best: Suggestion? = none
  var branches: List<Branch> = [
    Branch {
      fewest: List.filled(sound.size, 0),
      most: sound.map(((pair, _)) => days_left(pair.gear)),
    },
  ]
  loop {
    branch = branches.pop() else break
    amounts = whole.best_in(branch, sound) else continue
    var plan = no_plan
    for at, (pair, _) in sound { plan.choose(pair, whole_days(amounts[at])) }
    if judge(plan, season, rates, kept) is some(found)
        and found.profit > (best?.profit else in_port) {
      best = found
    }

    // Staying in port is never close enough, or the page could say that no day pays when one does.
    bar = if best is some(leader) { F64(leader.profit) + close_enough } else { F64(in_port) }
    if whole.profit(amounts) > bar {
      branches += branch.halves(amounts[..sound.size], not whole.scarce.is_empty())
    }
  }

  best
}

fn whole_days(days: F64) -> Int {
  (days + noise).floor().to_int() else panic("days are finite")
}

// The problem with nothing rounded. Its amounts are each pair's days, and then the kilograms of
// each species' offer that are declined. Starting from the whole offer means that no room is
// negative.
data Relaxed {
  gains: List<F64>,
  constraints: List<Constraint>,
  scarce: List<(Species, Int)>,
  fixed_cost: F64,
}

fn relaxed(season: Season, rates: [(Pair, Mixture)], kept: Leases?) -> Relaxed {
  leased = kept?.taken else on_offer
  no_days = List.filled(rates.size, 0.0)
  var constraints = List<Constraint>(), scarce = List<(Species, Int)>()
  for gear in Gear.all {
    days = rates.map(((pair, _)) => if pair.gear == gear { 1.0 } else { 0.0 })
    constraints.push(Constraint { uses: days + [0.0; 6], room: F64(days_left(gear)) })
  }

  for species in Species.all {
    declined = Species.all.map(other => if other == species { 1.0 } else { 0.0 })
    room = season.remaining.kg(species) + leased.kg(species)
    if room < scarce_kg { scarce.push((species, room)) }

    // Rounding down can save each pair up to a kilogram, so that a plan finishes on a little less.
    constraints.push(Constraint {
      uses: rates.map(((_, rate)) => daily_kg(rate, species)) + declined,
      room: F64(room + rates.size),
    })

    constraints.push(Constraint {
      uses: no_days + declined,
      room: if kept is none { F64(leased.kg(species)) } else { 0.0 },
    })
  }

  Relaxed {
    gains: rates.map(((pair, rate)) => daily_sales(rate) - F64(pair.gear.day_pounds))
      + Species.all.map(species => F64(species.lease_pence) / 100.0),
    constraints,
    scarce,
    fixed_cost: F64(total_lease_cost(leased)),
  }
}

fn daily_kg(rate: Mixture, species: Species) -> F64 {
  F64(rate.landed.kg(species)) / F64(rate.days)
}

fn daily_sales(rate: Mixture) -> F64 {
  dot(
    Species.all.map(species => daily_kg(rate, species)),
    Species.all.map(species => F64(species.sale_pence) / 100.0),
  )
}

fn Relaxed.profit(self, amounts: [F64]) -> F64 { dot(@gains, amounts) - @fixed_cost }

// The plans that give each pair from its fewest days to its most.
data Branch { fewest: List<Int>, most: List<Int> }

// Gives none if the branch has no plans.
fn Relaxed.best_in(self, branch: Branch, rates: [(Pair, Mixture)]) -> List<F64>? {
  var constraints = @constraints
  for at, (pair, _) in rates {
    if branch.most[at] == days_left(pair.gear) { continue }
    constraints.push(Constraint {
      uses: List.filled_by(@gains.size, other => if other == at { 1.0 } else { 0.0 }),
      room: F64(branch.most[at]),
    })
  }

  for (species, room) in @scarce { constraints.push(branch.strict_limit(rates, species, room)) }
  fewest = branch.fewest.map(days => F64(days)) + [0.0; 6]
  for edit each in constraints { each.room -= dot(each.uses, fewest) }
  if constraints.any(each => each.room < 0.0) { return none }

  var amounts = best_amounts(@gains, constraints)
  for at, edit amount in amounts { amount += fewest[at] }
  amounts
}

// A species' limit, with room for rounding only where a pair is sure to sail. Any other pair counts
// just the whole kilograms of its rate, which no rounding can take from.
fn Branch.strict_limit(self, rates: [(Pair, Mixture)], species: Species, room: Int) -> Constraint {
  var uses = List<F64>(), saved = 0.0
  for at, (_, rate) in rates {
    if @fewest[at] == 0 {
      uses.push(daily_kg(rate, species).floor())
      continue
    }

    var remainder = 0
    for days in @fewest[at]..=@most[at] {
      remainder = max(remainder, days * rate.landed.kg(species) % rate.days)
    }

    uses.push(daily_kg(rate, species))
    saved += F64(remainder) / F64(rate.days)
  }

  Constraint { uses: uses + [0.0; 6], room: F64(room) + saved + noise }
}

// Splits at the pair that loses most of a day by being rounded down. If all the days are the fewest
// that the branch allows, it has nothing better to find. The last half is tried first.
fn Branch.halves(self, days: [F64], is_strict: Bool) -> List<Branch> {
  open = List.filled_by(days.size, at => at).filter(at => days[at] > F64(@fewest[at]) + noise)

  // A strict limit flatters a pair that may not sail at all, so that's settled first.
  if is_strict and open.filter(at => @fewest[at] == 0).max_by(at => days[at]) is some(unsure) {
    (idle, sailing) = @split(unsure, 1)
    return [idle, sailing]
  }

  pair = open.max_by(at => days[at] - F64(whole_days(days[at]))) else return []
  (under, over) = @split(pair, whole_days((days[pair] - noise).ceil()))

  // Fewer days soon give a plan that finishes, which rules out the rest.
  [over, under]
}

// The plans in which a pair has fewer days than `line`, and the others.
fn Branch.split(self, at: Int, line: Int) -> (Branch, Branch) {
  var (under, over) = (self, self)
  under.most[at] = line - 1
  over.fewest[at] = line
  (under, over)
}
