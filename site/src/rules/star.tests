import ./comparison { Cell, compare }
import ./room { Limit }
import ./samples { trip }
import ./season { Season }
import ./species { Weights }
import ./trips { Gear, Trip }
import ./way { Way }

fn star_for(season: Season) -> Star { star_of(compare(season, Way {}, Weights {})) }

fn best_of(season: Season) -> Tile? {
  if star_for(season) is :on(best) { some(best) } else { none }
}

const allowance = Weights { cod: 1000, hake: 1000 }
const uneven = List.filled(5, trip(Weights { cod: 100, hake: 1 }, gear: :seine))

test "a perfect mixture isn't recommended until five trips have landed it" {
  even = trip(Weights { cod: 20, hake: 40 }, gear: :gillnet)
  slow_going = uneven + [trip(Weights {}, days: 100, gear: :otter_trawl)]
  expect best_of(Season(allowance, slow_going + List.filled(4, even)))?.cell.gear
    != some(Gear.gillnet)
  expect best_of(Season(allowance, slow_going + List.filled(5, even)))?.cell
    == Cell { ground: none, gear: :gillnet }
}

test "a mixture that lasts the year is judged by what it leaves on 31 December" {
  // In the year's 27 days at sea, the gillnets land 54 kg of cod and 108 kg of hake.
  even = trip(Weights { cod: 20, hake: 40 }, days: 10, gear: :gillnet)
  expect best_of(Season(allowance, uneven + List.filled(5, even)))?.cell
    == Cell { ground: none, gear: :seine }

  // In 353 days, at half that rate, they land 353 kg and 706 kg, which is the most of any.
  idle = trip(Weights {}, days: 120, gear: :otter_trawl)
  best = best_of(
    Season(allowance, uneven + List.filled(5, Trip { ..even, days: 20 }) + List.filled(5, idle))
  )
  expect best?.cell == Cell { ground: none, gear: :gillnet }
  expect best?.outlook.projection?.stopped_by == Limit.year_end
}

test "with no trips, nothing is recommended" {
  expect star_for(Season(allowance, [])) is :no_tile_counts
}

test "with an allowance used up, only a way that avoids it is recommended" {
  used_up = Weights { cod: 500, hake: 1000 }
  no_cod = trip(Weights { hake: 1 }, gear: :gillnet)
  expect star_for(Season(used_up, uneven + List.filled(4, no_cod))) is :none_would_land_fish
  expect best_of(Season(used_up, uneven + List.filled(5, no_cod)))?.cell
    == Cell { ground: none, gear: :gillnet }
}
