// The plain model, applied to the page's own trips.
import time
import ../rules/made_up { books }
import ../rules/species { Species, Weights }
import ../rules/trips { Gear, Ground, Trip }
import ./plain { PlainChoices, Stop }

pub fn allowance(choices: PlainChoices, species: Species) -> Int {
  choices.revised[Int(species)] else books.allowance.kg(species)
}

const all_landed = Weights.by(species => plain.landed(books.trips, species))

pub fn own(choices: PlainChoices) -> Weights {
  Weights.by(species => allowance(choices, species) - all_landed.kg(species))
}

// What comes of typing an allowance. The books can't be overdrawn, so 0 isn't the lowest.
pub fn revising(before: PlainChoices, species: Species, typed: Int) -> PlainChoices {
  original = books.allowance.kg(species)
  kg = max(min(typed, original + original), all_landed.kg(species))
  var choices = before
  choices.revised[Int(species)] = if kg == original { none } else { some(kg) }
  choices
}

pub const days_left = plain.days_left(books.trips)

pub const gear_days_left: List<Int> =
  Gear.all.map(gear => plain.days_left(plain.picked(books.trips, PlainChoices { gears: [gear] })))

pub fn brushed(choices: PlainChoices) -> List<Trip> { plain.picked(books.trips, choices) }

pub fn stop_with(choices: PlainChoices, leased: Weights) -> Stop? {
  plain.stop(brushed(choices), own(choices), leased, days_left)
}

// Days are counted from 0, so this is 1 September.
pub const first_day = 243

// The first day that the boats aren't fishing, which is New Year's Day if nothing runs out.
pub fn day_of(stop: Stop) -> Int {
  if stop.run_out.is_empty() { return 365 }
  first_day + stop.days * first_day / plain.days_at_sea(books.trips)
}

pub fn date_of(stop: Stop) -> time.Date {
  time.Date.parse("2027-01-01")?.plus_days(day_of(stop)) else panic("that's a date")
}

pub data PlainTile { ground: Ground?, gear: Gear?, choices: PlainChoices, trips: Int, stop: Stop? }

pub fn tile(choices: PlainChoices, ground: Ground?, gear: Gear?) -> PlainTile {
  var paired = PlainChoices { ..choices, grounds: [], gears: [] }
  if ground is some(picked) { paired.grounds.push(picked) }
  if gear is some(picked) { paired.gears.push(picked) }
  PlainTile {
    ground,
    gear,
    choices: paired,
    trips: brushed(paired).size,
    stop: stop_with(paired, choices.leased),
  }
}

pub fn tiles(choices: PlainChoices) -> List<PlainTile> {
  var all = List<PlainTile>()
  for row in 0..7 {
    for column in 0..5 {
      all.push(tile(choices, Ground.all.get(row - 1), Gear.all.get(column - 1)))
    }
  }

  all
}

pub fn PlainTile.counts(self) -> Bool { @trips >= 5 and @stop is not none }
