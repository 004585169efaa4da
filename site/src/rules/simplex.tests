type Few = Int where 0 <= it <= 4

test "the best amounts needn't be whole, and what loses gets none" {
  constraints: List<Constraint> = [
    Constraint { uses: [2.0, 1.0, 0.0], room: 4.0 },
    Constraint { uses: [0.0, 2.0, 1.0], room: 3.0 },
  ]
  expect best_amounts([3.0, 2.0, -1.0], constraints) == [1.25, 1.5, 0.0]
}

expect best_amounts([], []).is_empty()
expect best_amounts([5.0], [Constraint { uses: [1.0], room: 0.0 }]) == [0.0]

// With such small numbers, rows often tie or have no room.
test "the amounts fit, and no quarters that fit would gain more" (
  gain: [Few; 3],
  limits: [([Few; 3], Few); 3],
) {
  gains = gain.map(each => F64(each - 1))
  constraints = limits.map(((uses, room)) => Constraint {
    uses: uses.map(each => F64(each)),
    room: F64(room),
  }) + [Constraint { uses: [1.0, 1.0, 1.0], room: 2.0 }]

  best = best_amounts(gains, constraints)
  expect best.all(amount => amount > -noise)
  expect constraints.all(each => dot(each.uses, best) < each.room + noise)
  for number in 0..729 {
    other = [number % 9, number / 9 % 9, number / 81].map(quarters => F64(quarters) / 4.0)
    if constraints.all(each => dot(each.uses, other) <= each.room) {
      expect dot(gains, other) < dot(gains, best) + noise
    }
  }
}
