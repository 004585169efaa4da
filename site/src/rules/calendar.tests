import ./samples { trip }
import ./species { Weights }

expect month_and_day(0) == (1, 1)
expect month_and_day(58) == (2, 28)
expect month_and_day(today) == (9, 1)
expect month_and_day(364) == (12, 31)

test "the fleet's pace counts the days of trips that caught nothing" {
  // That's 486 days at sea in 243 days of the year, or two a day.
  season =
    Season(Weights { cod: 9 }, [trip(Weights { cod: 1 }, days: 86), trip(Weights {}, days: 400)])
  expect day_reached(season, 0) == today
  expect month_and_day(day_reached(season, 61)) == (10, 1)
}
