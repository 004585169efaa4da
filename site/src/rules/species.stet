pub type Kg = Int where it >= 0

// Both prices are for one kilogram: what the fish sells for, and what its allowance leases for.
pub table Species | label: Str | sale_pence: Int | lease_pence: Int {
  cod             | "Cod"      | 340             | 290
  haddock         | "Haddock"  | 160             | 30
  plaice          | "Plaice"   | 210             | 55
  saithe          | "Saithe"   | 120             | 45
  hake            | "Hake"     | 280             | 170
  monkfish        | "Monkfish" | 390             | 150
}

// A weight for every species, such as one trip's catch or a year's allowances.
pub data Weights {
  cod: Kg = 0,
  haddock: Kg = 0,
  plaice: Kg = 0,
  saithe: Kg = 0,
  hake: Kg = 0,
  monkfish: Kg = 0,
}

pub fn Weights.by(weigh: fn(Species) -> Kg) -> Weights {
  claim every species: Species { result.kg(species) == weigh(species) }

  Weights {
    cod: weigh(:cod),
    haddock: weigh(:haddock),
    plaice: weigh(:plaice),
    saithe: weigh(:saithe),
    hake: weigh(:hake),
    monkfish: weigh(:monkfish),
  }
}

pub fn Weights.kg(self, species: Species) -> Kg {
  match species {
    :cod => @cod
    :haddock => @haddock
    :plaice => @plaice
    :saithe => @saithe
    :hake => @hake
    :monkfish => @monkfish
  }
}

pub fn Weights.plus(self, other: Weights) -> Weights {
  claim every species: Species { result.kg(species) == @kg(species) + other.kg(species) }

  Weights.by(species => @kg(species) + other.kg(species))
}

// What these weights have beyond the limits, if anything.
pub fn Weights.beyond(self, limits: Weights) -> Weights {
  claim every species: Species {
    result.kg(species) == max(@kg(species) - limits.kg(species), 0)
  }

  Weights.by(species => max(@kg(species) - limits.kg(species), 0))
}

pub fn Weights.replacing(self, changed: Species, kg: Kg) -> Weights {
  Weights.by(species => if species == changed { kg } else { @kg(species) })
}

pub fn Weights.total(self) -> Kg { @cod + @haddock + @plaice + @saithe + @hake + @monkfish }

pub proof fn a_total_counts_each_species_once(weights: Weights) {
  claim weights.total() == Species.all.sum(species => weights.kg(species))
}

pub fn Weights.is_empty(self) -> Bool {
  claim result == every species: Species { @kg(species) == 0 }

  @total() == 0
}

pub spec fn Weights.fits_in(self, limits: Weights) -> Bool {
  every species: Species { @kg(species) <= limits.kg(species) }
}
