import random
import widgets/range_slider { Range }
import ../rules/allowances { Allowances }
import ../rules/judge { Suggestion }
import ../rules/leases { Leases, no_leases }
import ../rules/made_up { books, on_offer }
import ../rules/samples { trip }
import ../rules/season { Season }
import ../rules/slices { by_pair }
import ../rules/species { Species, Weights }
import ../rules/suggestion { suggest }
import ../rules/trips { Gear, Trip, pairs }
import ../rules/way { Way }
import ./ceiling { ceiling, is_any_day_worth_sailing }
import ./made_up_year { allowance, own, revising }
import ./plain { PlainChoices }
import ./random_steps { one_of, random_allowance }

// The model has no search, so it takes the rules' plan and works out the rest for itself. Gives
// none if nothing is suggested.
pub fn suggested(before: PlainChoices, may_lease: Bool) -> PlainChoices? {
  way = Way {
    depths: Range { low: before.depths.0, high: before.depths.1 - 19 },
    months: Range { low: before.months.0, high: before.months.1 },
  }

  kept = if may_lease { none } else { some(Leases(before.leased)) }
  season = Allowances(Weights.by(species => allowance(before, species))).season()
  var choices = following(try suggest(season, by_pair(books.trips, way), kept), before)
  if may_lease {
    choices.leased =
      plain.sail(books.trips, own(before), PlainChoices { ..choices, leased: Weights {} }).lacking
  }

  choices
}

fn following(suggestion: Suggestion, before: PlainChoices) -> PlainChoices {
  var choices = before
  for pair in pairs {
    choices.planned[plain.place(pair.ground, pair.gear)] = suggestion.plan.days(pair)
  }

  choices
}

// Whether one day of some pair fits what's left, and clears more than staying in port.
fn does_a_day_fit_and_pay(before: PlainChoices, may_lease: Bool) -> Bool {
  kept = if may_lease { Weights {} } else { before.leased }
  pairs.any(pair => {
    var choices = PlainChoices { ..before, leased: kept, planned: [0; 24] }
    choices.planned[plain.place(pair.ground, pair.gear)] = 1
    if may_lease {
      choices.leased = plain.sail(books.trips, own(before), choices).lacking
    }

    sailed = plain.sail(books.trips, own(before), choices)
    plain.pair_trips(books.trips, before, pair.ground, pair.gear).size >= 5
      and sailed.stops_after is none
      and sailed.profit > -plain.cost(kept)
  })
}

fn expect_near_the_best(before: PlainChoices, may_lease: Bool) {
  after = suggested(before, may_lease) else {
    // Only a revision can leave no room for a day that would pay.
    is_missed = if before.revised == [none; 6] {
      is_any_day_worth_sailing(before)
    } else {
      does_a_day_fit_and_pay(before, may_lease)
    }

    expect (before, is_missed) == (before, false)
    return
  }

  sailed = plain.sail(books.trips, own(after), after)
  goal = F64(sailed.profit + 5000)
  expect (before, sailed.stops_after, ceiling(before, may_lease, goal) <= goal)
    == (before, none, true)
}

test "at every depth and month that can be brushed, each suggestion is within £5,000 of any plan" {
  set_time_limit(120s)
  shallowest = each(0..12)
  var rng = random.new(shallowest)
  for deepest in shallowest..12 {
    for first in 1..=8 {
      for last in first..=8 {
        brush = PlainChoices { depths: (shallowest * 20, deepest * 20 + 19), months: (first, last) }
        leased = Weights.by(species => rng.below(2) * rng.below(on_offer.kg(species) + 1))
        expect_near_the_best(brush, false)
        expect_near_the_best(PlainChoices { ..brush, leased }, false)
        expect_near_the_best(PlainChoices { ..brush, leased }, true)
      }
    }
  }
}

test "with revised allowances too, each suggestion is within £5,000 of any plan" {
  set_time_limit(120s)
  var rng = random.new(each(0..10))
  for _ in 0..200 {
    var choices = PlainChoices {
      depths: (rng.below(2) * rng.below(6) * 20, 239 - rng.below(2) * rng.below(6) * 20),
      months: (1 + rng.below(2) * rng.below(4), 8 - rng.below(2) * rng.below(4)),
      leased: Weights.by(species => rng.below(2) * rng.below(on_offer.kg(species) + 1)),
    }

    for _ in 0..=rng.below(8) {
      species = one_of(edit rng, Species.all)
      choices = revising(choices, species, random_allowance(edit rng, species))
    }

    for may_lease in [false, true] { expect_near_the_best(choices, may_lease) }
  }
}

// Some pairs catch a kilogram or two of plaice in a day, so rounding decides much here.
test "with little or none of a species left, the search still ends within £5,000 of any plan" {
  species = Species.all[each(0..6)]
  for left in [0, 1, 2, 10, 128, 1000, 14_999, 15_000] {
    expect_near_the_best(revising(PlainChoices {}, species, books.landed.kg(species) + left), false)
  }
}

type Few = Int where 0 <= it <= 6

// A day here can clear far more than £5,000, so rounding a plan down isn't enough.
test "where days are few and rich, a suggestion is within £5,000 of the best of every plan" (
  hauls: [[Few; 6]; 3],
  left: [Few; 6],
) {
  var trips = List<Trip>()
  for gear, haul in hauls {
    trips += List.filled(
      5,
      trip(Weights.by(species => 1000 + haul[Int(species)] * 701), days: 2, gear: Gear.all[gear]),
    )
  }

  // The cod has no room for more than eight days in all.
  quota =
    Weights.by(species => if species == :cod { 4400 } else { 4400 + left[Int(species)] * 1500 })
  season = Season(Weights.by(species => plain.landed(trips, species) + quota.kg(species)), trips)
  var best = 0, choices = PlainChoices {}
  for number in 0..729 {
    if number % 9 + number / 9 % 9 + number / 81 > 8 { continue }
    for gear, days in [number % 9, number / 9 % 9, number / 81] {
      choices.planned[plain.place(:fair_bank, Gear.all[gear])] = days
    }

    sailed = plain.sail(trips, quota, choices)
    if sailed.stops_after is none { best = max(best, sailed.profit) }
  }

  found = suggest(season, by_pair(trips, Way {}), no_leases) else panic("any one day would pay")
  expect best - 5000 <= plain.sail(trips, quota, following(found, PlainChoices {})).profit <= best
}
