// Steps that are drawn from a seed. A test with generated steps would open the page 200 times,
// which takes minutes.
import random { Rng }
import ../rules/made_up { books }
import ../rules/species { Species }
import ../rules/trips { Gear, Ground }
import ./steps { Step }

pub fn one_of<T: Copy>(edit rng: Rng, options: [T]) -> T { options[rng.below(options.size)] }

pub fn random_step(edit rng: Rng) -> Step {
  match rng.below(17) {
    0 | 1 => :ground(one_of(edit rng, Ground.all))
    2 | 3 => :gear(one_of(edit rng, Gear.all))
    4 => :bands(rng.below(12), rng.below(12))
    5 => :months(1 + rng.below(8), 1 + rng.below(8))
    6 => :tile(Ground.all.get(rng.below(8)), Gear.all.get(rng.below(6)))
    7 | 8 => :lease(rng.below(70_000) - 10_000)
    9 | 10 => :ready_made(1 + rng.below(3))
    11 => :hint
    12 => :drop_lease(one_of(edit rng, Species.all))
    13 | 14 => :species(one_of(edit rng, Species.all))
    15 => :obstacle
    else => :start_over
  }
}

pub fn random_plan_step(edit rng: Rng) -> Step {
  match rng.below(16) {
    0..=6 => :days(one_of(edit rng, Ground.all), one_of(edit rng, Gear.all), rng.below(220) - 20)
    7 | 8 => :suggest(rng.below(2) == 0)
    9 | 10 => :lease_lack
    11 => :drop_plan
    12 => :bands(rng.below(6), 3 + rng.below(9))
    else => random_step(edit rng)
  }
}

// From below what's landed to over twice the original, and often close to what's landed.
pub fn random_allowance(edit rng: Rng, species: Species) -> Int {
  (original, landed) = (books.allowance.kg(species), books.landed.kg(species))
  match rng.below(4) {
    0 => landed - 100 + rng.below(1000)
    1 => landed + rng.below(original - landed)
    else => original / 2 + rng.below(original * 2)
  }
}

pub fn random_revision_step(edit rng: Rng) -> Step {
  species = one_of(edit rng, Species.all)
  match rng.below(10) {
    0..=3 => :revise(species, random_allowance(edit rng, species))
    4 => :drop_revision(species)
    5 | 6 => random_step(edit rng)
    else => random_plan_step(edit rng)
  }
}
