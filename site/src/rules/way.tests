import ./samples { trip }
import ./species { Weights }

const nothing = Weights {}

test "a way has to match the ground and the gear, and any of several will do" {
  way = Way { grounds: [:fair_bank, :the_edge], gears: [:seine] }
  expect way.includes(trip(nothing, ground: :the_edge, gear: :seine))
  expect not way.includes(trip(nothing, ground: :the_edge, gear: :gillnet))
  expect not way.includes(trip(nothing, ground: :long_hole, gear: :seine))
}

test "a brush takes in the whole of the bands at both of its ends" {
  way = Way { depths: Range { low: 40, high: 60 } }
  expect [39, 40, 79, 80].map(depth => way.includes(trip(nothing, depth_meters: depth)))
    == [false, true, true, false]
}

test "a brush takes in the months at both of its ends" {
  way = Way { months: Range { low: 3, high: 4 } }
  expect [2, 3, 4, 5].map(month => way.includes(trip(nothing, month: month)))
    == [false, true, true, false]
}

test "a way's mixture has its own trips, including the empty ones" {
  trips = [
    trip(Weights { cod: 7 }, days: 2, gear: :gillnet),
    trip(nothing, days: 3, gear: :gillnet),
    trip(Weights { cod: 100 }, days: 5, gear: :seine),
  ]
  expect Way { gears: [:gillnet] }.mixture(trips)
    == Mixture { trips: 2, empty_trips: 1, days: 5, landed: Weights { cod: 7 } }
}

expect toggled([Gear.gillnet], Gear.seine, Gear.all) == [Gear.seine, Gear.gillnet]
expect toggled([Gear.seine, Gear.gillnet], Gear.seine, Gear.all) == [Gear.gillnet]
