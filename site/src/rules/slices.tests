import ./made_up { books }
import ./samples { trip }
import ./species { Weights }

test "a chart follows the other brushes, and not its own" {
  trips = [
    trip(Weights { cod: 1 }, gear: :seine, month: 1),
    trip(Weights { cod: 20 }, gear: :seine, month: 3),
    trip(Weights { cod: 300 }, gear: :gillnet, month: 3),
  ]
  way = Way { gears: [:seine], months: only(3) }
  expect by_month(trips, way).map(slice => slice.1.landed.cod) == [1, 0, 20, 0, 0, 0, 0, 0]
  expect by_gear(trips, way).map(slice => slice.1.landed.cod) == [0, 0, 20, 300]
}

fn days_and_kg<T>(slices: [(T, Mixture)]) -> (Int, Int) {
  (slices.sum(slice => slice.1.days), slices.sum(slice => slice.1.landed.total()))
}

test "each chart counts every trip once" {
  whole = (1548, books.landed.total())
  expect days_and_kg(by_ground(books.trips, Way {})) == whole
  expect days_and_kg(by_gear(books.trips, Way {})) == whole
  expect days_and_kg(by_depth(books.trips, Way {})) == whole
  expect days_and_kg(by_month(books.trips, Way {})) == whole
}
