import ./species { Kg, Species, Weights }

// Each species' sum is rounded to the pound before it's added to the others, so that the parts that
// the page shows always add up to their total.
pub type Pounds = Int

fn to_nearest_pound(pence: Int) -> Pounds { (pence + 50) / 100 }

pub fn sale_value(species: Species, kg: Kg) -> Pounds {
  claim -50 < result * 100 - kg * species.sale_pence <= 50

  to_nearest_pound(kg * species.sale_pence)
}

pub fn lease_cost(species: Species, kg: Kg) -> Pounds {
  claim -50 < result * 100 - kg * species.lease_pence <= 50

  to_nearest_pound(kg * species.lease_pence)
}

pub fn total_sale_value(weights: Weights) -> Pounds {
  claim result == Species.all.sum(species => sale_value(species, weights.kg(species)))
  claim is_within_three_pounds(
    result,
    Species.all.sum(species => weights.kg(species) * species.sale_pence),
  )

  Species.all.sum(species => sale_value(species, weights.kg(species)))
}

pub fn total_lease_cost(weights: Weights) -> Pounds {
  claim result == Species.all.sum(species => lease_cost(species, weights.kg(species)))
  claim is_within_three_pounds(
    result,
    Species.all.sum(species => weights.kg(species) * species.lease_pence),
  )

  Species.all.sum(species => lease_cost(species, weights.kg(species)))
}

pub proof fn more_fish_sells_for_no_less(less: Weights, more: Weights) {
  require less.fits_in(more)
  claim total_sale_value(less) <= total_sale_value(more)
}

// Six roundings can each be out by 50 pence.
spec fn is_within_three_pounds(total: Pounds, pence: Int) -> Bool {
  -300 < total * 100 - pence <= 300
}

// That's £3.40 and £5.60, which round to £3 and £6.
expect total_sale_value(Weights { cod: 1, hake: 2 }) == 9
expect total_lease_cost(Weights { cod: 100, haddock: 5 }) == 292
