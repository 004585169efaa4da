import ./made_up { on_offer }
import ./species { Species, Weights }

// The leases that are being tried out. The page keeps them in this type, and no other file can
// write `taken`, so nothing that's pressed or typed can lease more than is on offer.
pub type Leases { pub readonly taken: Weights }
  claim @taken.fits_in(on_offer)

pub const no_leases = Leases(Weights {})

// Takes all that's wanted, as far as it's on offer.
pub fn Leases.new(wanted: Weights) -> Leases {
  claim if wanted.fits_in(on_offer) { result.taken == wanted }
  claim every species: Species {
    result.taken.kg(species) == wanted.kg(species)
      or result.taken.kg(species) == on_offer.kg(species) < wanted.kg(species)
  }

  Leases { taken: Weights.by(species => min(wanted.kg(species), on_offer.kg(species))) }
}

// Gives none unless all of the extra weights are still on offer.
pub fn Leases.adding(self, extra: Weights) -> Leases? {
  claim (result is none) == any species: Species {
    @taken.kg(species) + extra.kg(species) > on_offer.kg(species)
  }

  claim if result is some(more) { more.taken == @taken.plus(extra) }

  wanted = @taken.plus(extra)
  if not wanted.beyond(on_offer).is_empty() { return none }
  Leases(wanted)
}

// Changes one species' lease. A weight outside the offer is moved to its nearest end.
pub fn Leases.choose(edit self, species: Species, kg: Int) {
  claim @taken.kg(species) == max(0, min(kg, on_offer.kg(species)))
  claim every other: Species {
    other == species or @taken.kg(other) == (old @taken).kg(other)
  }

  @taken = @taken.replacing(species, kg.clamp(0, on_offer.kg(species)))
}
