import ./samples { trip, unhurried }

fn mixture_of(landed: Weights, days: Int) -> Mixture {
  Mixture.of_trips([trip(landed, days: days)])
}

test "the species that stops the boats needn't be the scarcest or the most caught" {
  mixture = mixture_of(Weights { cod: 10, haddock: 300, hake: 100 }, 4)
  available = Weights { cod: 50, haddock: 3000, plaice: 70, hake: 250 }
  expect project(mixture, unhurried(available)) == Projection {
    exhausted: [:hake],
    stopped_by: :allowance(:hake),
    days: 10,
    caught: Weights { cod: 25, haddock: 750, hake: 250 },
    uncaught: Weights { cod: 25, haddock: 2250, plaice: 70 },
  }
}

test "days and kilograms are rounded down" {
  projection =
    project(mixture_of(Weights { cod: 3, hake: 2 }, 2), unhurried(Weights { cod: 10, hake: 9 }))
  expect projection?.days == 6
  expect projection?.caught == Weights { cod: 10, hake: 6 }
}

test "a trip that caught nothing stretches the days, and leaves the catch alone" {
  mixture =
    Mixture.of_trips([trip(Weights { cod: 10, hake: 5 }, days: 2), trip(Weights {}, days: 3)])
  expect (mixture.trips, mixture.empty_trips, mixture.days) == (2, 1, 5)
  projection = project(mixture, unhurried(Weights { cod: 100, hake: 100 }))
  expect projection?.days == 50
  expect projection?.caught == Weights { cod: 100, hake: 50 }
}

test "with no trips, or only empty ones, nothing runs out" {
  expect project(Mixture.of_trips([]), unhurried(Weights { cod: 5 })) is none
  expect project(mixture_of(Weights {}, 3), unhurried(Weights { cod: 5 })) is none
}

test "an allowance that's already gone stops only the boats that catch it" {
  available = Weights { haddock: 90 }
  expect project(mixture_of(Weights { cod: 1, haddock: 9 }, 1), unhurried(available))?.days == 0
  expect project(mixture_of(Weights { haddock: 9 }, 1), unhurried(available))?.days == 10
}

test "in a tie, both species are exhausted" {
  mixture = mixture_of(Weights { cod: 2, haddock: 1, hake: 3 }, 1)
  projection = project(mixture, unhurried(Weights { cod: 20, haddock: 11, hake: 30 }))
    else panic("it catches fish")
  expect projection.stopped_by == :allowance(:cod)
  expect projection.exhausted == [Species.cod, Species.hake]
}

test "if the year ends first, no species is named, and each catch is rounded down" {
  mixture = mixture_of(Weights { cod: 3, hake: 1 }, 2)
  expect project(mixture, Room { quota: Weights { cod: 11, hake: 9 }, days: 7 }) == Projection {
    exhausted: [],
    stopped_by: :year_end,
    days: 7,
    caught: Weights { cod: 10, hake: 3 },
    uncaught: Weights { cod: 1, hake: 6 },
  }
}

test "a species that runs out just as the year ends is still named" {
  projection =
    project(mixture_of(Weights { cod: 3 }, 2), Room { quota: Weights { cod: 12 }, days: 8 })
  expect projection?.exhausted == [Species.cod]
}

test "it agrees with fishing a day at a time" (daily: [u8; 6], left: [u8; 6], days_left: u8) {
  rates = Weights.by(species => daily[Int(species)])
  available = Weights.by(species => Int(left[Int(species)]) * 7)
  projection = project(mixture_of(rates, 1), Room { quota: available, days: days_left }) else return

  var days = 0, hold = rates
  while days < days_left and Species.all.all(species => hold.kg(species) <= available.kg(species)) {
    days += 1
    hold = hold.plus(rates)
  }

  expect projection.days == days
  match projection.stopped_by {
    :allowance(species) => expect hold.kg(species) > available.kg(species)
    :year_end => expect projection.caught.plus(rates) == hold
  }
}
