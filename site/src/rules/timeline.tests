import ./samples { trip }
import ./species { Weights }

// The fleet spends one day at sea for each day of the year.
fn steady() -> Season {
  Season(Weights { cod: 1000 }, [
    trip(Weights { cod: 100 }, days: 200, month: 6),
    trip(Weights { cod: 30 }, days: 40, month: 7),
    trip(Weights { cod: 5 }, days: 3, month: 8),
  ])
}

fn stopping_after(days: Int) -> Projection {
  Projection {
    exhausted: [:hake],
    stopped_by: :allowance(:hake),
    days,
    caught: Weights { cod: 800 },
    uncaught: Weights { cod: 65 },
  }
}

fn pairs(points: [Point]) -> List<(Int, Int)> { points.map(point => (point.day, point.kg)) }

test "the past ends today, at what remains" {
  expect pairs(so_far(steady(), :cod, 7)) == [(181, 900), (212, 870), (243, 865)]
}

test "nothing more is caught once the boats stop" {
  expect pairs(ahead(steady(), :cod, stopping_after(20))) == [(243, 865), (263, 65), (365, 65)]
}

test "boats that nothing stops fish until the year's end" {
  projection = Projection { ..stopping_after(121), exhausted: [], stopped_by: :year_end }
  expect pairs(ahead(steady(), :cod, projection)) == [(243, 865), (365, 65), (365, 65)]
}

expect spread_out([12.0, 50.0, 10.0, 11.0], 5.0, 100.0) == [20.0, 50.0, 10.0, 15.0]
expect spread_out([48.0, 50.0, 10.0, 47.0], 5.0, 52.0) == [47.0, 52.0, 10.0, 42.0]
