import ./season { Season }
import ./trips { Trip, months_fished }

// Days of the year are counted from 0, and the made-up year isn't a leap year.
pub const year_days = 365

const month_starts = [0, 31, 59, 90, 120, 151, 181, 212, 243, 273, 304, 334, year_days]

const month_names: List<Text> = [
  "January", "February", "March", "April", "May", "June", "July", "August", "September", "October",
  "November", "December",
]

// The first day that the books don't cover, and so the first day of every projection.
pub const today = month_starts[months_fished]

pub fn month_name(month: Int) -> Str { month_names[month - 1] }

pub fn short_month_name(month: Int) -> Str { month_name(month).first_bytes(3) }

// Month 13 starts where the year ends.
pub fn month_start(month: Int) -> Int { month_starts[month - 1] }

pub fn month_and_day(day_of_year: Int) -> (Int, Int) {
  require 0 <= day_of_year < year_days
  claim month_start(result.0) + result.1 - 1 == day_of_year
  claim result.1 >= 1 and day_of_year < month_start(result.0 + 1)

  month = month_starts.count(start => start <= day_of_year)
  (month, day_of_year - month_start(month) + 1)
}

// The day by which the fleet will have spent this many more days at sea, if it keeps up the pace
// that it has kept so far. That may be after the year has ended.
pub fn day_reached(season: Season, days_at_sea: Int) -> Int {
  require not season.trips.is_empty()

  // January to August is 243 days. The pace counts every trip, even one that caught nothing.
  spec fished = season.trips.sum(trip => trip.days)
  claim if days_at_sea >= 0 {
    (result - 243) * fished <= days_at_sea * 243 < (result - 242) * fished
  }

  today + days_at_sea * today / season.trips.sum(trip => trip.days)
}

// The whole days at sea that fit by 31 December, at the pace of the boats that made these trips.
pub fn days_at_sea_left(trips: [Trip]) -> Int {
  // September to December is 122 days. With no trips there's no pace, and there are no days.
  spec fished = trips.sum(trip => trip.days)
  claim result >= 0
  claim if fished > 0 { result * 243 < 122 * fished <= (result + 1) * 243 } else { result == 0 }

  ((year_days - today) * trips.sum(trip => trip.days) - 1) / today
}
