import ./ladder { ladder }
import ./mixture { Mixture }
import ./room { room_left }
import ./way { Way }

test "every ground has been fished with every gear" {
  for ground in Ground.all {
    for gear in Gear.all {
      expect Way { grounds: [ground], gears: [gear] }.mixture(books.trips).trips >= 10
    }
  }
}

test "some trips caught nothing, and every allowance has something left" {
  expect books.trips.count(trip => trip.landed.is_empty()) == 42
  expect Species.all.all(species => books.remaining.kg(species) > 0)
}

// So the only reason to have no ready-made lease is that the year ends first.
expect Species.all.all(species => on_offer.kg(species) > 0)

expect calendar.days_at_sea_left(books.trips) == 777

test "the trips are numbered in the order that they came home" {
  expect books.trips.map(trip => trip.id) == List.filled_by(521, at => at + 1)
  expect books.trips == books.trips.sorted_by(trip => (trip.month, trip.day))
}

// One trip is the most lopsided mixture that anyone can brush.
test "for any single trip, each ready-made lease gains money and has at most a kilogram to spare" {
  for trip in books.trips.filter(each => not each.landed.is_empty()) {
    steps = ladder(Mixture.of_trips([trip]), room_left(books), on_offer)
    lasts_the_year = Species.all.all(
      species => 777 * trip.landed.kg(species) <= books.remaining.kg(species) * trip.days
    )
    expect steps.is_empty() == lasts_the_year
    for step in steps {
      expect step.gain() >= 0
      expect Species.all.all(species => {
        step.leased.kg(species) == 0 or step.projection.uncaught.kg(species) <= 1
      })
    }
  }
}
