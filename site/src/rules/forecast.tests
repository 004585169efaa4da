import ./samples { trip }

fn two_gears() -> Season {
  Season(Weights { cod: 100, hake: 100 }, [
    trip(Weights { cod: 70, hake: 10 }, gear: :otter_trawl),
    trip(Weights { cod: 10, hake: 10 }, gear: :gillnet),
    // This sets a pace that leaves the year 50 days at sea.
    trip(Weights {}, days: 98, gear: :otter_trawl),
  ])
}

test "filtering out a trip doesn't give back the quota that it used" {
  projection = forecast(two_gears(), Way { gears: [:gillnet] }).projection
  expect projection?.caught == Weights { cod: 20, hake: 20 }
  expect projection?.uncaught == Weights { hake: 60 }
}

test "a lease adds to what remains" {
  projection =
    forecast(two_gears(), Way { gears: [:gillnet] }, leased: Weights { cod: 70 }).projection
  expect projection?.stopped_by == :allowance(:hake)
  expect projection?.uncaught == Weights { cod: 10 }
}

test "a way that nobody has fished has no projection" {
  expect forecast(two_gears(), Way { gears: [:seine] }).projection is none
}

test "no lease makes the year any longer" {
  projection = forecast(two_gears(), Way { gears: [:gillnet] }, leased: Weights {
    cod: 900,
    hake: 900,
  }).projection

  expect projection?.days == 50
  expect projection?.caught == Weights { cod: 500, hake: 500 }
}
