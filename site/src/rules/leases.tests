test "a weight outside the offer is moved to its nearest end" {
  var leases = Leases(Weights { hake: 7 })
  for (typed, taken) in [(24_999, 24_999), (25_001, 25_000), (-1, 0), (Int.max_value(), 25_000)] {
    leases.choose(:cod, typed)
    expect leases.taken == Weights { cod: taken, hake: 7 }
  }
}

expect Leases(Weights { cod: 30_000, hake: 30_000 }).taken == Weights { cod: 25_000, hake: 30_000 }
