// The problem of the best plan, relaxed so that days and kilograms needn't be whole. It's in floats
// and has no claims, since it only proposes plans, and says where better ones might be.
import ./branch { Branch, whole_days }
import ./leases { Leases }
import ./made_up { on_offer }
import ./mixture { Mixture }
import ./money { total_lease_cost }
import ./sailing_plan { SailingPlan, days_left, no_plan }
import ./season { Season }
import ./simplex { Constraint, best_amounts, dot, noise }
import ./species { Species }
import ./trips { Gear, Pair }

// With less of a species than this, the kilograms that rounding might save can be worth more than
// the search's margin, and it would never get close enough unless it counted them strictly.
const scarce_kg = 15_000

// The amounts to find are each pair's days, and then the kilograms of each species' offer that are
// declined. Starting from the whole offer means that no room is negative.
pub type Relaxed {
  rates: List<(Pair, Mixture)>,
  gains: List<F64>,
  constraints: List<Constraint>,
  scarce: List<(Species, Int)>,
  fixed_cost: F64,
}

const none_declined: List<F64> = Species.all.map(_ => 0.0)

pub fn Relaxed.new(season: Season, rates: [(Pair, Mixture)], kept: Leases?) -> Relaxed {
  leased = kept?.taken else on_offer
  no_days = List.filled(rates.size, 0.0)
  var constraints = List<Constraint>(), scarce = List<(Species, Int)>()
  for gear in Gear.all {
    days = rates.map(((pair, _)) => if pair.gear == gear { 1.0 } else { 0.0 })
    constraints.push(Constraint { uses: days + none_declined, room: F64(days_left(gear)) })
  }

  for species in Species.all {
    declined = Species.all.map(other => if other == species { 1.0 } else { 0.0 })
    room = season.remaining.kg(species) + leased.kg(species)
    if room < scarce_kg { scarce.push((species, room)) }

    // Rounding down can save each pair up to a kilogram, so that a plan finishes on a little less.
    constraints.push(Constraint {
      uses: rates.map(((_, rate)) => daily_kg(rate, species)) + declined,
      room: F64(room + rates.size),
    })

    constraints.push(Constraint {
      uses: no_days + declined,
      room: if kept is none { F64(leased.kg(species)) } else { 0.0 },
    })
  }

  Relaxed {
    rates,
    gains: rates.map(((pair, rate)) => daily_sales(rate) - F64(pair.gear.day_pounds))
      + Species.all.map(species => F64(species.lease_pence) / 100.0),
    constraints,
    scarce,
    fixed_cost: F64(total_lease_cost(leased)),
  }
}

fn daily_kg(rate: Mixture, species: Species) -> F64 {
  F64(rate.landed.kg(species)) / F64(rate.days)
}

fn daily_sales(rate: Mixture) -> F64 {
  dot(
    Species.all.map(species => daily_kg(rate, species)),
    Species.all.map(species => F64(species.sale_pence) / 100.0),
  )
}

pub fn Relaxed.has_scarce_species(self) -> Bool { not @scarce.is_empty() }

pub fn Relaxed.every_plan(self) -> Branch {
  Branch {
    fewest: List.filled(@rates.size, 0),
    most: @rates.map(((pair, _)) => days_left(pair.gear)),
  }
}

// The best that a branch could do if days needn't be whole. None of its plans can clear more.
pub data Ideal { days: List<F64>, profit: F64 }

// Gives none if the branch has no plans.
pub fn Relaxed.ideal_in(self, branch: Branch) -> Ideal? {
  var constraints = @constraints
  for at, (pair, _) in @rates {
    if branch.most[at] == days_left(pair.gear) { continue }
    constraints.push(Constraint {
      uses: List.filled_by(@gains.size, other => if other == at { 1.0 } else { 0.0 }),
      room: F64(branch.most[at]),
    })
  }

  for (species, room) in @scarce { constraints.push(@strict_limit(branch, species, room)) }
  fewest = branch.fewest.map(days => F64(days)) + none_declined
  for edit each in constraints { each.room -= dot(each.uses, fewest) }
  if constraints.any(each => each.room < 0.0) { return none }

  var amounts = best_amounts(@gains, constraints)
  for at, edit amount in amounts { amount += fewest[at] }
  Ideal { days: amounts[..@rates.size], profit: dot(@gains, amounts) - @fixed_cost }
}

// A species' limit, with room for rounding only where a pair is sure to sail. Any other pair counts
// just the whole kilograms of its rate, which no rounding can take from.
fn Relaxed.strict_limit(self, branch: Branch, species: Species, room: Int) -> Constraint {
  var uses = List<F64>(), saved = 0.0
  for at, (_, rate) in @rates {
    if branch.fewest[at] == 0 {
      uses.push(daily_kg(rate, species).floor())
      continue
    }

    var remainder = 0
    for days in branch.fewest[at]..=branch.most[at] {
      remainder = max(remainder, days * rate.landed.kg(species) % rate.days)
    }

    uses.push(daily_kg(rate, species))
    saved += F64(remainder) / F64(rate.days)
  }

  Constraint { uses: uses + none_declined, room: F64(room) + saved + noise }
}

pub fn Relaxed.rounded_down(self, ideal: Ideal) -> SailingPlan {
  var plan = no_plan
  for at, (pair, _) in @rates { plan.choose(pair, whole_days(ideal.days[at])) }
  plan
}
