import time
import ./samples { trip }
import ./species { Weights }

expect month_and_day(0) == (1, 1)
expect month_and_day(58) == (2, 28)
expect month_and_day(today) == (9, 1)
expect month_and_day(364) == (12, 31)

test "every day of the year has the date that it had in 2027" {
  new_year = time.Date.parse("2027-01-01") else panic("that's a date")
  for day_of_year in 0..year_days {
    date = new_year.plus_days(day_of_year) else panic("that's a date")
    expect month_and_day(day_of_year) == (Int(date.month), Int(date.day))
  }
}

test "a season that ends on 31 December fits in the year, and one a day longer doesn't" {
  season = Season(Weights {}, [trip(Weights {}, days: 243)])
  expect month_and_day(day_reached(season, 121)) == (12, 31)
  expect days_at_sea_left(season.trips) == 121
}

test "the fleet's pace counts the days of trips that caught nothing" {
  // That's 486 days at sea in 243 days of the year, or two a day.
  season =
    Season(Weights { cod: 9 }, [trip(Weights { cod: 1 }, days: 86), trip(Weights {}, days: 400)])
  expect day_reached(season, 0) == today
  expect month_and_day(day_reached(season, 61)) == (10, 1)
}
