import ./samples { trip }

fn mixture_of(landed: Weights, days: Int) -> Mixture {
  Mixture.of_trips([trip(landed, days: days)])
}

test "the species that stops the boats needn't be the scarcest or the most caught" {
  mixture = mixture_of(Weights { cod: 10, haddock: 300, hake: 100 }, 4)
  available = Weights { cod: 50, haddock: 3000, plaice: 70, hake: 250 }
  expect project(mixture, available) == Projection {
    exhausted: [:hake],
    stopped_by: :hake,
    days: 10,
    caught: Weights { cod: 25, haddock: 750, hake: 250 },
    uncaught: Weights { cod: 25, haddock: 2250, plaice: 70 },
  }
}

test "days and kilograms are rounded down" {
  projection = project(mixture_of(Weights { cod: 3, hake: 2 }, 2), Weights { cod: 10, hake: 9 })
  expect projection?.days == 6
  expect projection?.caught == Weights { cod: 10, hake: 6 }
}

test "a trip that caught nothing stretches the days, and leaves the catch alone" {
  mixture =
    Mixture.of_trips([trip(Weights { cod: 10, hake: 5 }, days: 2), trip(Weights {}, days: 3)])
  expect (mixture.trips, mixture.empty_trips, mixture.days) == (2, 1, 5)
  projection = project(mixture, Weights { cod: 100, hake: 100 })
  expect projection?.days == 50
  expect projection?.caught == Weights { cod: 100, hake: 50 }
}

test "with no trips, or only empty ones, nothing runs out" {
  expect project(Mixture.of_trips([]), Weights { cod: 5 }) is none
  expect project(mixture_of(Weights {}, 3), Weights { cod: 5 }) is none
}

test "an allowance that's already gone stops only the boats that catch it" {
  available = Weights { haddock: 90 }
  expect project(mixture_of(Weights { cod: 1, haddock: 9 }, 1), available)?.days == 0
  expect project(mixture_of(Weights { haddock: 9 }, 1), available)?.days == 10
}

test "in a tie, both species are exhausted" {
  mixture = mixture_of(Weights { cod: 2, haddock: 1, hake: 3 }, 1)
  projection =
    project(mixture, Weights { cod: 20, haddock: 11, hake: 30 }) else panic("it catches fish")
  expect projection.stopped_by == :cod
  expect projection.exhausted == [Species.cod, Species.hake]
}

test "it agrees with fishing a day at a time" (daily: [u8; 6], left: [u8; 6]) {
  rates = Weights.by(species => daily[Int(species)])
  available = Weights.by(species => Int(left[Int(species)]) * 7)
  projection = project(mixture_of(rates, 1), available) else return

  var days = 0, hold = rates
  while Species.all.all(species => hold.kg(species) <= available.kg(species)) {
    days += 1
    hold = hold.plus(rates)
  }

  expect projection.days == days
  expect hold.kg(projection.stopped_by) > available.kg(projection.stopped_by)
}
