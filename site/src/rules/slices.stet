// What the charts draw. Each chart follows every brush but its own, so that it goes on showing the
// choices that aren't picked.
import widgets/range_slider { Range }
import ./mixture { Mixture, adds_up }
import ./trips { Gear, Ground, Pair, Trip, pairs }
import ./way { Way, all_depths, all_months, band_meters, is_brushed }

pub fn only(value: Int) -> Range { Range { low: value, high: value } }

pub fn by_ground(trips: [Trip], way: Way) -> List<(Ground, Mixture)> {
  claim result.map(slice => slice.0) == Ground.all
  claim every (ground, mixture) in result {
    adds_up(
      mixture,
      trips.filter(trip => trip.ground == ground and is_brushed(Way { ..way, grounds: [] }, trip)),
    )
  }

  Ground.all.map(ground => (ground, Way { ..copy way, grounds: [ground] }.mixture(trips)))
}

pub fn by_gear(trips: [Trip], way: Way) -> List<(Gear, Mixture)> {
  claim result.map(slice => slice.0) == Gear.all
  claim every (gear, mixture) in result {
    adds_up(
      mixture,
      trips.filter(trip => trip.gear == gear and is_brushed(Way { ..way, gears: [] }, trip)),
    )
  }

  Gear.all.map(gear => (gear, Way { ..copy way, gears: [gear] }.mixture(trips)))
}

// The rate at which a sailing plan fishes each pair, which is that of its tile.
pub fn by_pair(trips: [Trip], way: Way) -> List<(Pair, Mixture)> {
  claim result.map(slice => slice.0) == pairs
  claim every (pair, mixture) in result { is_rate_of(pair, mixture, trips, way) }

  pairs.map(pair => (pair, rate_of(pair, trips, way)))
}

spec fn is_rate_of(pair: Pair, mixture: Mixture, trips: [Trip], way: Way) -> Bool {
  adds_up(
    mixture,
    trips.filter(
      trip => trip.ground == pair.ground
        and trip.gear == pair.gear
        and is_brushed(Way { depths: way.depths, months: way.months }, trip)
    ),
  )
}

fn rate_of(pair: Pair, trips: [Trip], way: Way) -> Mixture {
  claim is_rate_of(pair, result, trips, way)

  Way { ..way, grounds: [pair.ground], gears: [pair.gear] }.mixture(trips)
}

pub fn by_depth(trips: [Trip], way: Way) -> List<(Int, Mixture)> {
  claim result.map(slice => slice.0) == [0, 20, 40, 60, 80, 100, 120, 140, 160, 180, 200, 220]
  claim every (band, mixture) in result {
    adds_up(
      mixture,
      trips.filter(
        trip => band <= trip.depth_meters < band + 20
          and is_brushed(Way { ..way, depths: all_depths }, trip)
      ),
    )
  }

  steps(all_depths, band_meters)
    .map(band => (band, Way { ..copy way, depths: only(band) }.mixture(trips)))
}

pub fn by_month(trips: [Trip], way: Way) -> List<(Int, Mixture)> {
  claim result.map(slice => slice.0) == [1, 2, 3, 4, 5, 6, 7, 8]
  claim every (month, mixture) in result {
    adds_up(
      mixture,
      trips.filter(
        trip => trip.month == month and is_brushed(Way { ..way, months: all_months }, trip)
      ),
    )
  }

  steps(all_months, 1).map(month => (month, Way { ..copy way, months: only(month) }.mixture(trips)))
}

fn steps(range: Range, step: Int) -> List<Int> {
  List.filled_by((range.high - range.low) / step + 1, at => range.low + at * step)
}

// The weight that sets a chart's scale.
pub fn heaviest<T>(slices: [(T, Mixture)]) -> Int {
  slices.map(slice => slice.1.landed.total()).max() else 0
}
