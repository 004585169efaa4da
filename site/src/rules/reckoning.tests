import ./samples { trip }
import ./sailing_plan { no_plan }
import ./slices { by_pair }
import ./trips { Gear }
import ./way { Way }

fn reckoned(needed: Weights, left: Weights) -> Reckoning {
  reckon(Season(left, []), Needs { days: 10, cost: 1000, quota: needed }, Weights {})
}

test "each pair's need is rounded down by itself, and one with no trips counts for nothing" {
  trips = [
    trip(Weights { cod: 5 }, days: 2),
    trip(Weights {}),
    trip(Weights { cod: 5 }, days: 3, gear: :gillnet),
  ]
  var plan = no_plan
  for gear in [Gear.seine, :gillnet, :otter_trawl] {
    plan.choose(Pair { ground: :fair_bank, gear }, 1)
  }

  expect needs_of(plan, by_pair(trips, Way { grounds: [:the_edge] }))
    == Needs { days: 2, cost: 1500, quota: Weights { cod: 2 } }
}

test "a plan that uses a species up exactly finishes and names it, but not one that it never catches" {
  reckoning = reckoned(Weights { cod: 7, hake: 5 }, Weights { cod: 7, hake: 6 })
  expect reckoning.cut_short_on is none and reckoning.exhausted == [:cod]
}

test "species that run out together are both named, and one that's only lacking isn't" {
  reckoning =
    reckoned(Weights { cod: 3, plaice: 10, hake: 6 }, Weights { cod: 1, plaice: 9, hake: 2 })
  expect reckoning.exhausted == [:cod, :hake]
  expect reckoning.lacking == Weights { cod: 2, plaice: 1, hake: 4 }
  expect reckoning.caught == Weights { cod: 1, plaice: 3, hake: 2 }
  expect (reckoning.days, reckoning.days_cost, reckoning.cut_short_on) == (3, 334, some(today + 40))
}

test "a plan that needs a species with none left never sails" {
  reckoning = reckoned(Weights { cod: 1, hake: 5 }, Weights { hake: 9 })
  expect reckoning.cut_short_on == today and reckoning.caught.is_empty()
  expect (reckoning.days, reckoning.profit()) == (0, 0)
}
