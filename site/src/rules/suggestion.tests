import ./leases { no_leases }
import ./samples { trip }
import ./slices { by_pair }
import ./way { Way }

const seine = Pair { ground: :fair_bank, gear: :seine }

fn suggested(daily: Weights, trips: Int, left: Weights, kept: Leases?) -> Suggestion? {
  season = Season(
    Weights.by(species => daily.kg(species) * trips + left.kg(species)),
    List.filled(trips, trip(daily)),
  )
  suggest(season, by_pair(season.trips, Way {}), kept)
}

// A day lands £3,400 of cod for £900, and its lease would cost £2,900.
test "a pair needs five trips, and days that would take a losing lease are left out" {
  (daily, left, kept) =
    (Weights { cod: 1000 }, Weights { cod: 10_000 }, each(none, some(no_leases)))
  expect suggested(daily, 4, left, kept) is none
  expect suggested(daily, 5, left, kept) is some(found)
    and found.plan.days(seine) == 10
    and found.profit == 25_000
}

// A day lands £1,600 of haddock for £900, and its lease costs £300.
test "a suggestion leases no more than is on offer" {
  expect suggested(Weights { haddock: 1000 }, 5, Weights { haddock: 500 }, none) is some(found)
    and found.plan.days(seine) == 150
    and found.leases.taken == Weights { haddock: 149_500 }
}

// That's £901 of cod a day, and then £898.
test "days are worth sailing if they clear anything, even less than the leases that are kept" {
  (left, kept) = (Weights { cod: 99_000 }, Leases(Weights { hake: 50_000 }))
  expect suggested(Weights { cod: 265 }, 5, left, kept)?.profit == 178 - 85_000
  expect suggested(Weights { cod: 264 }, 5, left, kept) is none
}
