import widgets/range_slider { Range }
import ./mixture { Mixture }
import ./trips { Gear, Ground, Trip, depth_limit, months_fished }

// Depths are brushed in bands, and a band is known by its shallowest depth.
pub const band_meters = 20
pub const all_depths = Range { low: 0, high: depth_limit - band_meters }
pub const all_months = Range { low: 1, high: months_fished }

// A way of fishing, as it's brushed on the charts. With no ground or gear picked, any will do.
pub data Way {
  grounds: List<Ground> = [],
  gears: List<Gear> = [],
  depths: Range = all_depths,
  months: Range = all_months,
}

// This never looks at the catch, so a trip that caught nothing is picked like any other.
pub fn Way.includes(self, trip: Trip) -> Bool {
  (@grounds.is_empty() or @grounds.has(trip.ground))
    and (@gears.is_empty() or @gears.has(trip.gear))
    and @depths.low <= trip.depth_meters
    and trip.depth_meters - band_meters < @depths.high
    and @months.low <= trip.month <= @months.high
}

pub proof fn nothing_brushed_is_the_whole_fleet(trip: Trip) { claim Way {}.includes(trip) }

pub proof fn the_catch_never_decides_what_is_brushed(way: Way, trip: Trip, other: Trip) {
  claim way.includes(trip) == way.includes(Trip { ..trip, landed: other.landed })
}

pub fn Way.brushed(self, trips: [Trip]) -> List<Trip> { trips.filter(trip => @includes(trip)) }

pub fn Way.mixture(self, trips: [Trip]) -> Mixture { Mixture.of_trips(@brushed(trips)) }

// Picks a choice, or drops it if it's picked already. The result is in the order of `all`.
pub fn toggled<T: Equal + Copy>(picked: [T], choice: T, all: [T]) -> List<T> {
  all.filter(each => picked.has(each) != (each == choice))
}
