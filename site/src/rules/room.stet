import ./calendar { days_at_sea_left }
import ./mixture { Mixture }
import ./season { Season }
import ./species { Species, Weights }

// What can stop the boats. Days at sea are used up just as an allowance is, but can't be leased.
pub type Limit = allowance(Species) | year_end

// What's left to fish with: some kilograms of each allowance, and some days at sea.
pub data Room { quota: Weights, days: Int } where days >= 0

pub fn room_left(season: Season) -> Room {
  claim result.quota == season.remaining and result.days == days_at_sea_left(season.trips)

  Room { quota: season.remaining, days: days_at_sea_left(season.trips) }
}

pub fn Room.plus(self, leased: Weights) -> Room {
  claim every limit: Limit {
    limit.left_in(result) == limit.left_in(self) + limit.leased_in(leased)
  }

  Room { quota: @quota.plus(leased), days: @days }
}

// These three are in kilograms for an allowance, and in days for the year's end.

pub fn Limit.left_in(self, room: Room) -> Int {
  if self is :allowance(species) { room.quota.kg(species) } else { room.days }
}

pub fn Limit.used_by(self, mixture: Mixture) -> Int {
  if self is :allowance(species) { mixture.landed.kg(species) } else { mixture.days }
}

pub spec fn Limit.leased_in(self, leased: Weights) -> Int {
  if self is :allowance(species) { leased.kg(species) } else { 0 }
}
