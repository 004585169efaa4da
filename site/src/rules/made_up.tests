import ./ladder { ladder }
import ./mixture { Mixture }
import ./way { Way }

test "every ground has been fished with every gear" {
  for ground in Ground.all {
    for gear in Gear.all {
      expect Way { grounds: [ground], gears: [gear] }.mixture(books.trips).trips >= 10
    }
  }
}

test "some trips caught nothing, and every allowance has something left" {
  expect books.trips.count(trip => trip.landed.is_empty()) == 42
  expect Species.all.all(species => books.remaining.kg(species) > 0)
}

// The hint beside the projection always has a lease to suggest.
expect Species.all.all(species => on_offer.kg(species) > 0)

test "the trips are numbered in the order that they came home" {
  expect books.trips.map(trip => trip.id) == List.filled_by(521, at => at + 1)
  expect books.trips == books.trips.sorted_by(trip => (trip.month, trip.day))
}

// One trip is the most lopsided mixture that anyone can brush.
test "for any single trip, each ready-made lease gains money and has at most a kilogram to spare" {
  for trip in books.trips.filter(each => not each.landed.is_empty()) {
    steps = ladder(Mixture.of_trips([trip]), books.remaining, on_offer)
    expect not steps.is_empty()
    for step in steps {
      expect step.gain() >= 0
      expect Species.all.all(species => {
        step.leased.kg(species) == 0 or step.projection.uncaught.kg(species) <= 1
      })
    }
  }
}
