// The marks that show a catch mixture, with the species always in the same order.
import ../rules/species { Species, Weights }
import ../words { percent }

// It fills its parent, as a row unless the parent sets `--stack-direction`.
pub view Stack(landed: Weights) {
  <span class="mix">
    for species in Species.all {
      <i class="solid species-{species.name}" style.flex-grow={landed.kg(species)}></i>
    }
  </span>
}

pub view Ring(landed: Weights) {
  <svg class="ring" viewBox="-50 -50 100 100" aria-hidden="true">
    <circle class="hub" r="49"/>
    for at, species in Species.all key at {
      before = Species.all[..at].sum(earlier => landed.kg(earlier))
      <circle
        class="arc species-{species.name}"
        r="35"
        pathLength="100"
        stroke-dasharray="{percent(landed.kg(species), landed.total())} 100"
        stroke-dashoffset={-percent(before, landed.total())}
      />
    }
  </svg>
}

pub view SpeciesKey() {
  <span class="key">
    for species in Species.all {
      <span><i class="solid species-{species.name}"></i>{species.label}</span>
    }
  </span>
}
