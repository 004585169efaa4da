import ./ladder { ladder }
import ./samples { trip, unhurried }

fn daily(landed: Weights) -> Mixture { Mixture.of_trips([trip(landed)]) }

// Cod lasts for 10 days, hake for 25 and haddock for 40.
const rates = Weights { cod: 10, haddock: 100, hake: 20 }
const remaining = unhurried(Weights { cod: 100, haddock: 4000, plaice: 50, hake: 500 })
const plenty = Weights.by(_ => 10_000)

test "leasing the species that stops the boats unlocks the others too" {
  deal = appraise(daily(rates), remaining, Weights { cod: 50 })
  expect deal.extra_days == 5
  expect deal.extra_catch == Weights { cod: 50, haddock: 500, hake: 100 }
  expect (deal.extra_value, deal.cost, deal.gain()) == (170 + 800 + 280, 145, 1105)
}

test "a lease stops helping at the next species, but is paid for in full" {
  deal = appraise(daily(rates), remaining, Weights { cod: 1000 })
  expect (deal.projection.stopped_by, deal.extra_days, deal.cost)
    == (Limit.allowance(:hake), 15, 2900)
  expect usable_part(daily(rates), remaining, deal.leased) == Weights { cod: 150 }
}

test "leasing any other species only costs money" {
  expect appraise(daily(rates), remaining, Weights { hake: 100 }).gain() == -170
}

test "a lease unlocks only what there are days left to land" {
  for (days, extra_days, gain) in [(16, 5, 1105), (12, 2, 500 - 145), (10, 0, -145), (9, 0, -145)] {
    deal = appraise(daily(rates), Room { ..remaining, days }, Weights { cod: 50 })
    expect (deal.extra_days, deal.gain()) == (extra_days, gain)
  }
}

test "the step that reaches the year's end is the last, and there's none if it needs no lease" {
  for (days, steps) in [(10, 0), (11, 1), (25, 1), (26, 2)] {
    expect ladder(daily(rates), Room { ..remaining, days }, plenty).size == steps
  }

  expect ladder(daily(rates), Room { ..remaining, days: 26 }, plenty)[1].leased
    == Weights { cod: 160, hake: 20 }
}

test "the ladder leases its way past one species at a time" {
  steps = ladder(daily(rates), remaining, Weights { cod: 400, haddock: 5000, hake: 900 })
  expect steps.map(step => (step.leased, step.projection.days)) == [
    (Weights { cod: 150 }, 25),
    (Weights { cod: 300, hake: 300 }, 40),
    (Weights { cod: 400, haddock: 1000, hake: 500 }, 50),
  ]
}

test "the ladder is empty if none of the first species is on offer" {
  expect ladder(daily(rates), remaining, plenty.replacing(:cod, 0)).is_empty()
}

test "species that tie are leased in the same step" {
  steps = ladder(daily(rates), unhurried(remaining.quota.replacing(:hake, 200)), plenty)
  expect steps[0].leased == Weights { cod: 300, hake: 600 }
}

test "the usable part goes as far as the whole, and a kilogram less doesn't" (
  landed: [u8; 6],
  left: [u8; 6],
  offer: [u8; 6],
  days: u8,
) {
  mixture = daily(Weights.by(species => landed[Int(species)]))
  if mixture.landed.is_empty() { return }
  own = Room { quota: Weights.by(species => left[Int(species)]), days }
  whole = Weights.by(species => offer[Int(species)])
  usable = usable_part(mixture, own, whole)
  reached = stop(mixture, own.plus(whole))
  expect stop(mixture, own.plus(usable)).caught == reached.caught

  for species in Species.all.filter(each => usable.kg(each) > 0) {
    short = stop(mixture, own.plus(usable.replacing(species, usable.kg(species) - 1)))
    expect short.stopped_by == :allowance(species) and short.caught != reached.caught
  }
}
