import widgets/range_slider { Range }
import ./mixture { Mixture, adds_up }
import ./trips { Gear, Ground, Trip, depth_limit, months_fished }

// Depths are brushed in bands, and a band is known by its shallowest depth.
pub const band_meters = 20
pub const all_depths = Range { low: 0, high: depth_limit - band_meters }
pub const all_months = Range { low: 1, high: months_fished }

// A way of fishing, as it's brushed on the charts. With no ground or gear picked, any will do.
pub data Way {
  grounds: List<Ground> = [],
  gears: List<Gear> = [],
  depths: Range = all_depths,
  months: Range = all_months,
}

// Which trips a brush should pick. Claims use this and not `includes`, so that a slip in that can't
// change them too. A band runs for 20 m from its name, so 40 to 60 means from 40 m to 79 m.
pub spec fn is_brushed(way: Way, trip: Trip) -> Bool {
  is_picked(way.grounds, trip.ground)
    and is_picked(way.gears, trip.gear)
    and way.depths.low <= trip.depth_meters <= way.depths.high + 19
    and way.months.low <= trip.month <= way.months.high
}

spec fn is_picked<T: Equal>(picks: [T], choice: T) -> Bool {
  picks.size == 0 or any pick in picks { pick == choice }
}

// This never looks at the catch, so a trip that caught nothing is picked like any other.
pub fn Way.includes(self, trip: Trip) -> Bool {
  claim result == is_brushed(self, trip)

  (@grounds.is_empty() or @grounds.has(trip.ground))
    and (@gears.is_empty() or @gears.has(trip.gear))
    and @depths.low <= trip.depth_meters
    and trip.depth_meters - band_meters < @depths.high
    and @months.low <= trip.month <= @months.high
}

pub proof fn nothing_brushed_is_the_whole_fleet(trip: Trip) { claim Way {}.includes(trip) }

pub proof fn the_catch_never_decides_what_is_brushed(way: Way, trip: Trip, other: Trip) {
  claim way.includes(trip) == way.includes(Trip { ..trip, landed: other.landed })
}

// A trip at the edge of a band is never in two bands, or in none.
pub proof fn a_depth_is_in_one_band(trip: Trip, band: Int) {
  require band % band_meters == 0
  claim Way { depths: Range { low: band, high: band } }.includes(trip)
    == (trip.depth_meters / band_meters == band / band_meters)
}

pub fn Way.brushed(self, trips: [Trip]) -> List<Trip> {
  claim result == trips.filter(trip => is_brushed(self, trip))

  trips.filter(trip => @includes(trip))
}

pub fn Way.mixture(self, trips: [Trip]) -> Mixture {
  claim adds_up(result, trips.filter(trip => is_brushed(self, trip)))

  Mixture.of_trips(@brushed(trips))
}

// Picks a choice, or drops it if it's picked already. The result is in the order of `all`.
pub fn toggled<T: Equal + Copy>(picked: [T], choice: T, all: [T]) -> List<T> {
  claim every each in all {
    result.has(each) == (if each == choice { not picked.has(each) } else { picked.has(each) })
  }

  all.filter(each => picked.has(each) != (each == choice))
}
