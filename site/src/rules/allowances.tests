test "a weight that an allowance can't have is moved to the nearest end" {
  var allowances = originals
  allowances.revise(:hake, 180_000)
  for (typed, taken) in [
    (256_000, 256_000), (256_001, 256_000), (Int.max_value(), 256_000), (110_472, 110_472),
    (110_471, 110_471), (110_470, 110_471), (0, 110_471), (-1, 110_471),
  ] {
    allowances.revise(:cod, typed)
    expect allowances.weights == Weights { ..books.allowance, cod: taken, hake: 180_000 }
  }
}

test "revised books are those that the allowances would have opened, until the originals are back" (
  revisions: List<(Species, u16)>,
) {
  var allowances = originals
  for (species, step) in revisions { allowances.revise(species, Int(step) * 25) }
  expect allowances.season() == Season(allowances.weights, books.trips)

  for species in Species.all { allowances.revise(species, original(species)) }
  expect allowances == originals and allowances.season() == books
}
