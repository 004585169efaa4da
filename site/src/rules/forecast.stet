import ./lemmas { goes_as_far, more_quota_goes_as_far }
import ./mixture { Mixture, adds_up }
import ./money { more_fish_sells_for_no_less, total_sale_value }
import ./projection {
  Projection, is_safe_to_follow, names_all_that_run_out, project, stops_at_first_limit,
}
import ./room { Room, room_left }
import ./season { Season }
import ./species { Species, Weights }
import ./way { Way, is_brushed }

// The rest of the year, if the fleet fishes in one way from now on. There's no projection if that
// way has never landed anything.
pub data Forecast { mixture: Mixture, leased: Weights, projection: Projection? }

// The way chooses the trips that set the rate of catch. What's available to catch always comes from
// the whole season's books.
pub fn forecast(season: Season, way: Way, leased: Weights = Weights {}) -> Forecast {
  claim result.leased == leased
  claim adds_up(result.mixture, season.trips.filter(trip => is_brushed(way, trip)))
  claim (result.projection is none) == result.mixture.landed.is_empty()

  claim if result.projection is some(projection) {
    stops_at_first_limit(projection, result.mixture, room_left(season).plus(leased))
      and is_safe_to_follow(projection, result.mixture, room_left(season).plus(leased))
      and names_all_that_run_out(projection, result.mixture, room_left(season).plus(leased))
  }

  // Whatever is brushed, the landings of every trip still count against the allowance.
  claim if result.projection is some(projection) {
    every species: Species {
      season.trips.sum(trip => trip.landed.kg(species))
          + projection.caught.kg(species)
          + projection.uncaught.kg(species)
        == season.allowance.kg(species) + leased.kg(species)
    }
  }

  // No day or fish is counted after 31 December. The 122 days from September on have room for less
  // than 122 / 243 of the days at sea so far.
  spec fished = season.trips.sum(trip => trip.days)
  claim if result.projection is some(projection) {
    projection.days * 243 < 122 * fished and every species: Species {
      projection.caught.kg(species) * result.mixture.days * 243
        <= 122 * fished * result.mixture.landed.kg(species)
    }
  }

  mixture = way.mixture(season.trips)
  room = room_left(season).plus(leased)
  projection = project(mixture, room)
  if projection is some(found) {
    prove season.trips.size > 0
    prove room.days * 243 < 122 * fished
    proof what_fits_the_room_fits_the_year(found, mixture, room, 122 * fished)
  }

  Forecast { mixture, leased, projection }
}

proof fn what_fits_the_room_fits_the_year(
  projection: Projection,
  mixture: Mixture,
  room: Room,
  year: Int,
) {
  require is_safe_to_follow(projection, mixture, room) and room.days * 243 < year
  claim projection.days * 243 < year and every species: Species {
    projection.caught.kg(species) * mixture.days * 243 <= year * mixture.landed.kg(species)
  }
}

// Leasing more never ends the season sooner, and never lowers the catch of any species or what the
// whole catch sells for.
pub proof fn a_lease_never_does_harm(season: Season, way: Way, less: Weights, more: Weights) {
  require less.fits_in(more)

  spec (before, after) = (forecast(season, way, leased: less), forecast(season, way, leased: more))
  claim if before.projection is some(sooner) {
    after.projection is some(later)
      and goes_as_far(later, sooner)
      and total_sale_value(later.caught) >= total_sale_value(sooner.caught)
  }

  if before.projection is some(sooner) and after.projection is some(later) {
    more_quota_goes_as_far(
      before.mixture,
      room_left(season).plus(less),
      sooner,
      room_left(season).plus(more),
      later,
    )
    more_fish_sells_for_no_less(sooner.caught, later.caught)
  }
}
