test "a weight outside the offer is moved to its nearest end" {
  var leases = Leases(Weights { hake: 7 })
  for (typed, taken) in [(24_999, 24_999), (25_001, 25_000), (-1, 0), (Int.max_value(), 25_000)] {
    leases.choose(:cod, typed)
    expect leases.taken == Weights { cod: taken, hake: 7 }
  }
}

expect Leases(Weights { cod: 30_000, hake: 30_000 }).taken == Weights { cod: 25_000, hake: 30_000 }

test "weights are added to the leases only if all of them are still on offer" {
  leases = Leases(Weights { cod: 20_000, hake: 7 })
  expect leases.adding(Weights { cod: 5000, plaice: 1 })?.taken
    == Weights { cod: 25_000, plaice: 1, hake: 7 }
  expect leases.adding(Weights { cod: 5001, plaice: 1 }) is none
}
