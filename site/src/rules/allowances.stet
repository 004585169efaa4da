import ./made_up { books }
import ./season { Season }
import ./species { Kg, Species, Weights }

// The allowances that are being tried out. The page keeps them in this type, and no other file can
// write `weights`, so nothing that's typed or put in the address can overdraw the books.
pub type Allowances { pub readonly weights: Weights }
  claim every species: Species {
    books.landed.kg(species) <= @weights.kg(species) <= 2 * books.allowance.kg(species)
  }

pub const originals = Allowances { weights: books.allowance }

pub fn original(species: Species) -> Kg { books.allowance.kg(species) }

// Books that are over an allowance can't balance, so a revision stops at what's been landed.
pub fn lowest(species: Species) -> Kg { books.landed.kg(species) }

pub fn highest(species: Species) -> Kg { 2 * original(species) }

// A weight that an allowance can't have is moved to the nearest end.
pub fn Allowances.new(wanted: Weights) -> Allowances {
  claim every species: Species {
    result.kg(species)
      == max(books.landed.kg(species), min(wanted.kg(species), 2 * books.allowance.kg(species)))
  }

  Allowances {
    weights: Weights.by(species => wanted.kg(species).clamp(lowest(species), highest(species))),
  }
}

pub fn Allowances.kg(self, species: Species) -> Kg { @weights.kg(species) }

pub fn Allowances.is_revised(self, species: Species) -> Bool { @kg(species) != original(species) }

// Changes one species' allowance, within the same limits.
pub fn Allowances.revise(edit self, species: Species, kg: Int) {
  claim @kg(species) == max(books.landed.kg(species), min(kg, 2 * books.allowance.kg(species)))
  claim every other: Species { other == species or @kg(other) == (old self).kg(other) }

  @weights = @weights.replacing(species, kg.clamp(lowest(species), highest(species)))
}

// The books as they'd be if these had been the allowances all year.
pub fn Allowances.season(self) -> Season {
  claim result.allowance == @weights

  // No revision undoes a trip, or gives back what it landed.
  claim result.trips == books.trips and result.landed == books.landed

  // With the originals back, nothing is left of a revision.
  claim if every species: Species { not @is_revised(species) } { result == books }

  books.with_allowance(@weights)
}
