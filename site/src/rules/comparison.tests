import ./room { Limit }
import ./samples { trip }

fn best_of(season: Season) -> Pairing? {
  least_wasteful(compare(season, Way {}, Weights {}))?.pairing
}

const allowance = Weights { cod: 1000, hake: 1000 }
const uneven = List.filled(5, trip(Weights { cod: 100, hake: 1 }, gear: :seine))

test "a perfect mixture isn't recommended until five trips have landed it" {
  even = trip(Weights { cod: 20, hake: 40 }, gear: :gillnet)
  slow_going = uneven + [trip(Weights {}, days: 100, gear: :otter_trawl)]
  expect best_of(Season(allowance, slow_going + List.filled(4, even)))?.gear != some(Gear.gillnet)
  expect best_of(Season(allowance, slow_going + List.filled(5, even)))
    == Pairing { ground: none, gear: :gillnet }
}

test "a mixture that lasts the year is judged by what it leaves on 31 December" {
  // In the year's 27 days at sea, the gillnets land 54 kg of cod and 108 kg of hake.
  even = trip(Weights { cod: 20, hake: 40 }, days: 10, gear: :gillnet)
  expect best_of(Season(allowance, uneven + List.filled(5, even)))
    == Pairing { ground: none, gear: :seine }

  // In 353 days, at half that rate, they land 353 kg and 706 kg, which is the most of any.
  idle = trip(Weights {}, days: 120, gear: :otter_trawl)
  best = least_wasteful(
    compare(
      Season(allowance, uneven + List.filled(5, Trip { ..even, days: 20 }) + List.filled(5, idle)),
      Way {},
      Weights {},
    )
  )
  expect best?.pairing == Pairing { ground: none, gear: :gillnet }
  expect best?.outlook.projection?.stopped_by == Limit.year_end
}

test "with no trips, nothing is recommended" { expect best_of(Season(allowance, [])) is none }

test "with an allowance used up, only a way that avoids it is recommended" {
  used_up = Weights { cod: 500, hake: 1000 }
  no_cod = trip(Weights { hake: 1 }, gear: :gillnet)
  expect best_of(Season(used_up, uneven + List.filled(4, no_cod))) is none
  expect best_of(Season(used_up, uneven + List.filled(5, no_cod)))
    == Pairing { ground: none, gear: :gillnet }
}
