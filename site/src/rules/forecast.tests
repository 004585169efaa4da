import ./samples { trip }

fn two_gears() -> Season {
  Season(Weights { cod: 100, hake: 100 }, [
    trip(Weights { cod: 70, hake: 10 }, gear: :otter_trawl),
    trip(Weights { cod: 10, hake: 10 }, gear: :gillnet),
  ])
}

test "filtering out a trip doesn't give back the quota that it used" {
  projection = forecast(two_gears(), Way { gears: [:gillnet] }).projection
  expect projection?.caught == Weights { cod: 20, hake: 20 }
  expect projection?.uncaught == Weights { hake: 60 }
}

test "a lease adds to what remains" {
  projection =
    forecast(two_gears(), Way { gears: [:gillnet] }, leased: Weights { cod: 70 }).projection
  expect projection?.stopped_by == :hake
  expect projection?.uncaught == Weights { cod: 10 }
}

test "a way that nobody has fished has no projection" {
  expect forecast(two_gears(), Way { gears: [:seine] }).projection is none
}
