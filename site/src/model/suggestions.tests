import random
import widgets/range_slider { Range }
import ../rules/allowances { Allowances }
import ../rules/leases { Leases, no_leases }
import ../rules/made_up { books, on_offer }
import ../rules/samples { trip }
import ../rules/season { Season }
import ../rules/slices { by_pair }
import ../rules/species { Weights }
import ../rules/suggestion { Suggestion, suggest }
import ../rules/trips { Gear, Trip, pairs }
import ../rules/way { Way }
import ./ceiling { ceiling, is_any_day_worth_sailing }
import ./made_up_year { allowance, own }
import ./plain { Choices }

// The model has no search, so it takes the rules' plan and works out the rest for itself. Gives
// none if nothing is suggested.
pub fn suggested(before: Choices, may_lease: Bool) -> Choices? {
  way = Way {
    depths: Range { low: before.depths.0, high: before.depths.1 - 19 },
    months: Range { low: before.months.0, high: before.months.1 },
  }

  kept = if may_lease { none } else { some(Leases(before.leased)) }
  season = Allowances(Weights.by(species => allowance(before, species))).season()
  var choices = following(try suggest(season, by_pair(books.trips, way), kept), before)
  if may_lease {
    choices.leased = plain.sail(books.trips, own(before), Choices { ..choices, leased: Weights {} }).lacking
  }

  choices
}

fn following(suggestion: Suggestion, before: Choices) -> Choices {
  var choices = before
  for pair in pairs {
    choices.planned[plain.place(pair.ground, pair.gear)] = suggestion.plan.days(pair)
  }

  choices
}

fn expect_near_the_best(before: Choices, may_lease: Bool) {
  after = suggested(before, may_lease) else {
    expect (before, is_any_day_worth_sailing(before)) == (before, false)
    return
  }

  sailed = plain.sail(books.trips, own(after), after)
  goal = F64(sailed.profit + 5000)
  expect (before, sailed.stops_after, ceiling(before, may_lease, goal) <= goal)
    == (before, none, true)
}

test "at every depth and month that can be brushed, each suggestion is within £5,000 of any plan" {
  set_time_limit(120s)
  shallowest = each(0..12)
  var rng = random.new(shallowest)
  for deepest in shallowest..12 {
    for first in 1..=8 {
      for last in first..=8 {
        brush = Choices { depths: (shallowest * 20, deepest * 20 + 19), months: (first, last) }
        leased = Weights.by(species => rng.below(2) * rng.below(on_offer.kg(species) + 1))
        expect_near_the_best(brush, false)
        expect_near_the_best(Choices { ..brush, leased }, false)
        expect_near_the_best(Choices { ..brush, leased }, true)
      }
    }
  }
}

type Few = Int where 0 <= it <= 6

// A day here can clear far more than £5,000, so rounding a plan down isn't enough.
test "where days are few and rich, a suggestion is within £5,000 of the best of every plan" (
  hauls: [[Few; 6]; 3],
  left: [Few; 6],
) {
  var trips = List<Trip>()
  for gear, haul in hauls {
    trips += List.filled(
      5,
      trip(Weights.by(species => 1000 + haul[Int(species)] * 701), days: 2, gear: Gear.all[gear]),
    )
  }

  // The cod has no room for more than eight days in all.
  quota =
    Weights.by(species => if species == :cod { 4400 } else { 4400 + left[Int(species)] * 1500 })
  season = Season(Weights.by(species => plain.landed(trips, species) + quota.kg(species)), trips)
  var best = 0, choices = Choices {}
  for number in 0..729 {
    if number % 9 + number / 9 % 9 + number / 81 > 8 { continue }
    for gear, days in [number % 9, number / 9 % 9, number / 81] {
      choices.planned[plain.place(:fair_bank, Gear.all[gear])] = days
    }

    sailed = plain.sail(trips, quota, choices)
    if sailed.stops_after is none { best = max(best, sailed.profit) }
  }

  found = suggest(season, by_pair(trips, Way {}), no_leases) else panic("any one day would pay")
  expect best - 5000 <= plain.sail(trips, quota, following(found, Choices {})).profit <= best
}
