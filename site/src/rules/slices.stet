// What the charts draw. Each chart follows every brush but its own, so that it goes on showing the
// choices that aren't picked.
import widgets/range_slider { Range }
import ./mixture { Mixture }
import ./trips { Gear, Ground, Trip }
import ./way { Way, all_depths, all_months, band_meters }

pub fn only(value: Int) -> Range { Range { low: value, high: value } }

pub fn by_ground(trips: [Trip], way: Way) -> List<(Ground, Mixture)> {
  Ground.all.map(ground => (ground, Way { ..copy way, grounds: [ground] }.mixture(trips)))
}

pub fn by_gear(trips: [Trip], way: Way) -> List<(Gear, Mixture)> {
  Gear.all.map(gear => (gear, Way { ..copy way, gears: [gear] }.mixture(trips)))
}

pub fn by_depth(trips: [Trip], way: Way) -> List<(Int, Mixture)> {
  steps(all_depths, band_meters)
    .map(band => (band, Way { ..copy way, depths: only(band) }.mixture(trips)))
}

pub fn by_month(trips: [Trip], way: Way) -> List<(Int, Mixture)> {
  steps(all_months, 1).map(month => (month, Way { ..copy way, months: only(month) }.mixture(trips)))
}

fn steps(range: Range, step: Int) -> List<Int> {
  List.filled_by((range.high - range.low) / step + 1, at => range.low + at * step)
}

// The weight that sets a chart's scale.
pub fn heaviest<T>(slices: [(T, Mixture)]) -> Int {
  slices.map(slice => slice.1.landed.total()).max() else 0
}
