import ./samples { trip }

fn best_of(season: Season) -> Pairing? {
  least_wasteful(compare(season, Way {}, Weights {}))?.pairing
}

const allowance = Weights { cod: 1000, hake: 1000 }
const uneven = List.filled(5, trip(Weights { cod: 100, hake: 1 }, gear: :seine))

test "a perfect mixture isn't recommended until five trips have landed it" {
  even = trip(Weights { cod: 20, hake: 40 }, gear: :gillnet)
  slow_going = uneven + [trip(Weights {}, days: 100, gear: :otter_trawl)]
  expect best_of(Season(allowance, slow_going + List.filled(4, even)))?.gear != some(Gear.gillnet)
  expect best_of(Season(allowance, slow_going + List.filled(5, even)))
    == Pairing { ground: none, gear: :gillnet }
}

test "a mixture that's too slow to land this year isn't recommended" {
  even = trip(Weights { cod: 20, hake: 40 }, days: 10, gear: :gillnet)
  expect best_of(Season(allowance, uneven + List.filled(5, even)))
    == Pairing { ground: none, gear: :seine }
}

test "with no trips, nothing is recommended" { expect best_of(Season(allowance, [])) is none }
