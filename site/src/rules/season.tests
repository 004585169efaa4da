import ./samples { trip }

const allowance = Weights { cod: 100, haddock: 500 }

test "what's landed and what remains add up to each allowance" {
  season = Season(allowance, [trip(Weights { cod: 30, haddock: 5 }), trip(Weights { cod: 12 })])
  expect season.landed == Weights { cod: 42, haddock: 5 }
  expect season.remaining == Weights { cod: 58, haddock: 495 }
}

test "a season with no trips has all of its allowances" {
  expect Season(allowance, []).remaining == allowance
}

test "an allowance can be landed to the last kilogram, and no further" {
  expect Season(allowance, [trip(Weights { cod: 100 })]).remaining.cod == 0
  expect Season(allowance, [trip(Weights { cod: 101 })]) fails Overfished { species: :cod }
}
