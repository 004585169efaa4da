// What a person can do on the page, and what the model expects it to do to their choices.
// random_steps.tests draws these steps, and performing.tests takes them on the page.
import ../rules/made_up { books, on_offer }
import ../rules/species { Species, Weights }
import ../rules/trips { Gear, Ground, Month }
import ./made_up_year { brushed, days_left, gear_days_left, own, revising, stop_with, tile }
import ./plain { PlainChoices, place }
import ./suggestions { suggested }

// The bands of depth are counted from 0, and the ready-made leases from 1.
pub type Band = Int where 0 <= it < 12
pub type Rung = Int where 1 <= it <= 6

pub type Step =
  | ground(Ground)
  | gear(Gear)
  | bands(Band, Band)
  | column(Band)
  | months(Month, Month)
  | tile(Ground?, Gear?)
  | species(Species)
  | obstacle
  | lease(Int)
  | ready_made(Rung)
  | hint
  | drop_lease(Species)
  | start_over
  | days(Ground, Gear, Int)
  | suggest(may_lease: Bool)
  | lease_lack
  | drop_plan
  | revise(Species, Int)
  | drop_revision(Species)

pub fn choices_after(steps: [Step]) -> PlainChoices {
  var choices = PlainChoices {}
  for step in steps { choices = after(step, choices) else choices }
  choices
}

// Gives none if the page has no control for the step.
pub fn after(step: Step, before: PlainChoices) -> PlainChoices? {
  var choices = before
  match step {
    :ground(picked) =>
      choices.grounds = Ground.all.filter(each => before.grounds.has(each) != (each == picked))
    :gear(picked) =>
      choices.gears = Gear.all.filter(each => before.gears.has(each) != (each == picked))
    :bands(one, other) => choices.depths = (min(one, other) * 20, max(one, other) * 20 + 19)
    :column(band) => {
      depths = (band * 20, band * 20 + 19)
      choices.depths = if before.depths == depths { (0, 239) } else { depths }
    }
    :months(one, other) => choices.months = (min(one, other), max(one, other))
    :tile(ground, gear) => {
      pressed = tile(before, ground, gear)
      if pressed.stop is none { return none }
      choices = pressed.choices
    }
    :species(picked) => {
      if on_slider(before) is none { return none }
      choices.panel = picked
    }
    :obstacle => choices.panel = try obstacles(before).first()
    :lease(kg) => {
      species = try on_slider(before)
      choices.panel = species
      choices.leased = with_one(before.leased, species, min(max(kg, 0), on_offer.kg(species)))
    }
    :ready_made(number) => {
      leases = try ready_made(before).get(number - 1)
      choices.leased = if leases == before.leased { Weights {} } else { leases }
    }
    :hint => {
      if stop_with(before, Weights {}) is none { return none }
      choices.leased = if before.leased == Weights {} {
        try ready_made(before).first()
      } else {
        Weights {}
      }
    }
    :drop_lease(species) => {
      if before.leased.kg(species) == 0 { return none }
      choices.leased = with_one(before.leased, species, 0)
    }
    :start_over => {
      if before == PlainChoices { panel: before.panel } { return none }
      choices = PlainChoices {}
    }
    :days(ground, gear, days) => {
      choices.planned[place(ground, gear)] = 0
      elsewhere = Ground.all.sum(each => choices.planned[place(each, gear)])
      choices.planned[place(ground, gear)] =
        min(max(days, 0), gear_days_left[Int(gear)] - elsewhere)
    }
    :suggest(may_lease) => choices = suggested(before, may_lease) else before
    :lease_lack => choices.leased = try with_lack_leased(before)
    :drop_plan => {
      if before.planned.sum() == 0 { return none }
      choices.planned = [0; 24]
    }
    :revise(species, kg) => choices = revising(before, species, kg)
    :drop_revision(species) => {
      if before.revised[Int(species)] is none { return none }
      choices.revised[Int(species)] = none
    }
  }

  if choices.leased != Weights {} and choices.panel is none { choices.panel = on_slider(before) }
  choices
}

// Gives none if the plan lacks nothing, or more than is still on offer.
pub fn with_lack_leased(choices: PlainChoices) -> Weights? {
  lacking = plain.sail(books.trips, own(choices), choices).lacking
  enough = Weights.by(species => choices.leased.kg(species) + lacking.kg(species))
  is_too_much = Species.all.any(species => enough.kg(species) > on_offer.kg(species))
  if enough == choices.leased or is_too_much { none } else { some(enough) }
}

// There's no slider if the brushed trips caught nothing.
pub fn on_slider(choices: PlainChoices) -> Species? {
  unaided = try stop_with(choices, Weights {})
  choices.panel else (unaided.run_out.first() else Species.cod)
}

// The species that stop the boats now, other than the one on the slider.
pub fn obstacles(choices: PlainChoices) -> List<Species> {
  stop = stop_with(choices, choices.leased) else return []
  stop.run_out.filter(species => species != on_slider(choices))
}

pub fn with_one(weights: Weights, changed: Species, kg: Int) -> Weights {
  Weights.by(species => if species == changed { kg } else { weights.kg(species) })
}

pub fn ready_made(choices: PlainChoices) -> List<Weights> {
  if stop_with(choices, Weights {}) is none { return [] }
  plain.ready_made(brushed(choices), own(choices), on_offer, days_left)
}
