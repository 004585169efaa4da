import ./way { Way }

test "every ground has been fished with every gear" {
  for ground in Ground.all {
    for gear in Gear.all {
      expect Way { grounds: [ground], gears: [gear] }.mixture(books.trips).trips >= 10
    }
  }
}

test "some trips caught nothing, and every allowance has something left" {
  expect books.trips.count(trip => trip.landed.is_empty()) == 42
  expect Species.all.all(species => books.remaining.kg(species) > 0)
}

test "the trips are numbered in the order that they came home" {
  expect books.trips.map(trip => trip.id) == List.filled_by(521, at => at + 1)
  expect books.trips == books.trips.sorted_by(trip => (trip.month, trip.day))
}
