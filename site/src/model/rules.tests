// Compares the rules with the plain model, on books whose weights are small enough that species
// often tie with each other or the year's end, aren't caught at all, or have nothing left.
import widgets/range_slider { Range }
import ../rules/forecast { forecast }
import ../rules/ladder { ladder }
import ../rules/leasing { appraise, usable_part }
import ../rules/reckoning { needs_of, reckon }
import ../rules/room { room_left }
import ../rules/sailing_plan { no_plan }
import ../rules/samples { trip }
import ../rules/season { Season }
import ../rules/slices { by_pair }
import ../rules/species { Weights }
import ../rules/trips { Gear, Ground, Meters, Month, Trip, pairs }
import ../rules/way { Way }
import ./plain { PlainChoices, Sailed, Stop }

type Few = Int where 0 <= it <= 6
type Band = Int where 0 <= it < 12

data Voyage {
  kg: [Few; 6],
  extra_days: Few,
  ground: Ground,
  gear: Gear,
  depth: Meters,
  month: Month,
}

fn weights(kg: [Few; 6], times: Int = 1) -> Weights {
  Weights.by(species => kg[Int(species)] * times)
}

fn books(voyages: [Voyage], left: Weights) -> Season {
  trips: List<Trip> = voyages.map(
    each => trip(
      weights(each.kg),
      days: 1 + each.extra_days,
      ground: each.ground,
      gear: each.gear,
      depth_meters: each.depth,
      month: each.month,
    )
  )
  Season(Weights.by(species => plain.landed(trips, species) + left.kg(species)), trips)
}

test "a brush picks the model's trips" (
  voyages: List<Voyage>,
  grounds: List<Ground>,
  gears: List<Gear>,
  bands: (Band, Band),
  months: (Month, Month),
) {
  trips = books(voyages, Weights {}).trips
  depths = Range { low: min(bands.0, bands.1) * 20, high: max(bands.0, bands.1) * 20 }
  span = Range { low: min(months.0, months.1), high: max(months.0, months.1) }
  choices = PlainChoices {
    grounds,
    gears,
    depths: (depths.low, depths.high + 19),
    months: (span.low, span.high),
  }

  expect Way { grounds, gears, depths, months: span }.brushed(trips) == plain.picked(trips, choices)
}

test "a forecast stops where the model does" (
  voyages: List<Voyage>,
  gears: List<Gear>,
  left: [Few; 6],
  lease: [Few; 6],
) {
  (own, leased) = (weights(left, times: 5), weights(lease))
  season = books(voyages, own)
  projected = forecast(season, Way { gears }, leased: leased).projection
  expect projected.map(it => Stop {
    run_out: it.exhausted,
    days: it.days,
    caught: it.caught,
    uncaught: it.uncaught,
  })
    == plain.stop(
      plain.picked(season.trips, PlainChoices { gears }),
      own,
      leased,
      plain.days_left(season.trips),
    )
}

test "leases unlock what the model says, and the ready-made ones are the model's" (
  voyage: Voyage,
  left: [Few; 6],
  offer: [Few; 6],
  idle_days: Few,
) {
  (own, on_offer) = (weights(left, times: 2), weights(offer, times: 7))
  trips = books([voyage], own).trips

  // Another boat's empty trip sets the pace, so that the year may end at any step, or after them.
  season = Season(
    books([voyage], own).allowance,
    trips + [trip(Weights {}, days: 1 + idle_days * idle_days)],
  )
  days = plain.days_left(season.trips)
  before = plain.stop(trips, own, Weights {}, days) else return
  after = plain.stop(trips, own, on_offer, days) else panic("the trip caught something")

  mixture = Way {}.mixture(trips)
  deal = appraise(mixture, room_left(season), on_offer)
  expect deal.extra_days == after.days - before.days
  expect deal.gain()
    == plain.worth(after.caught) - plain.worth(before.caught) - plain.cost(on_offer)
  expect usable_part(mixture, room_left(season), on_offer)
    == plain.usable(trips, own, on_offer, days)
  expect ladder(mixture, room_left(season), on_offer).map(step => step.leased)
    == plain.ready_made(trips, own, on_offer, days)
}

test "a sailing plan lands and clears what the model says" (
  voyages: List<Voyage>,
  days: [Few; 24],
  gears: List<Gear>,
  last_month: Month,
  left: [Few; 6],
  lease: [Few; 6],
) {
  (own, leased) = (weights(left, times: 2), weights(lease))
  season = books(voyages, own)
  var plan = no_plan, choices = PlainChoices { gears, months: (1, last_month), leased }
  for at, pair in pairs {
    plan.choose(pair, days[at])
    choices.planned[plain.place(pair.ground, pair.gear)] = days[at]
  }

  way = Way { gears, months: Range { low: 1, high: last_month } }
  reckoning = reckon(season, needs_of(plan, by_pair(season.trips, way)), leased)
  expect plain.sail(season.trips, own, choices) == Sailed {
    stops_after: reckoning.cut_short_on.map(day => day - 243),
    run_out: reckoning.exhausted,
    lacking: reckoning.lacking,
    days: reckoning.days,
    cost: reckoning.days_cost,
    caught: reckoning.caught,
    uncaught: reckoning.uncaught,
    profit: reckoning.profit(),
  }
}
