import ./ladder { ladder }
import ./samples { trip }

fn daily(landed: Weights) -> Mixture { Mixture.of_trips([trip(landed)]) }

// Cod lasts for 10 days, hake for 25 and haddock for 40.
const rates = Weights { cod: 10, haddock: 100, hake: 20 }
const remaining = Weights { cod: 100, haddock: 4000, plaice: 50, hake: 500 }
const plenty = Weights.by(_ => 10_000)

test "leasing the species that stops the boats unlocks the others too" {
  deal = appraise(daily(rates), remaining, Weights { cod: 50 })
  expect deal.extra_days == 5
  expect deal.extra_catch == Weights { cod: 50, haddock: 500, hake: 100 }
  expect (deal.extra_value, deal.cost, deal.gain()) == (170 + 800 + 280, 145, 1105)
}

test "a lease stops helping at the next species, but is paid for in full" {
  deal = appraise(daily(rates), remaining, Weights { cod: 1000 })
  expect (deal.projection.stopped_by, deal.extra_days, deal.cost) == (Species.hake, 15, 2900)
  expect usable_part(daily(rates), remaining, deal.leased) == Weights { cod: 150 }
}

test "leasing any other species only costs money" {
  expect appraise(daily(rates), remaining, Weights { hake: 100 }).gain() == -170
}

test "a lease is all late once the boats' own allowances last the 122 days to the year's end" {
  season = Season(Weights {}, [trip(Weights {}, days: 243)])
  for (own, leased, lateness) in [
    (120, 1, Lateness.in_time),
    (121, 1, Lateness.partly_late),
    (122, 1, Lateness.all_late),
  ] {
    deal = appraise(daily(Weights { cod: 1 }), Weights { cod: own }, Weights { cod: leased })
    expect deal.lateness(season) == lateness
  }
}

test "the ladder leases its way past one species at a time" {
  steps = ladder(daily(rates), remaining, Weights { cod: 400, haddock: 5000, hake: 900 })
  expect steps.map(step => (step.leased, step.projection.days)) == [
    (Weights { cod: 150 }, 25),
    (Weights { cod: 300, hake: 300 }, 40),
    (Weights { cod: 400, haddock: 1000, hake: 500 }, 50),
  ]
}

test "the ladder is empty if none of the first species is on offer" {
  expect ladder(daily(rates), remaining, plenty.replacing(:cod, 0)).is_empty()
}

test "species that tie are leased in the same step" {
  steps = ladder(daily(rates), remaining.replacing(:hake, 200), plenty)
  expect steps[0].leased == Weights { cod: 300, hake: 600 }
}

test "the usable part goes as far as the whole, and a kilogram less doesn't" (
  landed: [u8; 6],
  left: [u8; 6],
  offer: [u8; 6],
) {
  mixture = daily(Weights.by(species => landed[Int(species)]))
  if mixture.landed.is_empty() { return }
  (own, whole) =
    (Weights.by(species => left[Int(species)]), Weights.by(species => offer[Int(species)]))
  usable = usable_part(mixture, own, whole)
  reached = stop(mixture, own.plus(whole))
  expect stop(mixture, own.plus(usable)).caught == reached.caught

  for species in Species.all.filter(each => usable.kg(each) > 0) {
    short = stop(mixture, own.plus(usable.replacing(species, usable.kg(species) - 1)))
    expect short.stopped_by == species and short.caught != reached.caught
  }
}
