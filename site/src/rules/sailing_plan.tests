import ./trips { pairs }

expect Gear.all.map(days_left) == [240, 184, 178, 173]
expect no_plan.total_days() == 0 and pairs.size == 24

test "days that a pair can't have are moved to the nearest end, and no other pair changes" {
  (near, far) =
    (Pair { ground: :sandwick_bay, gear: :seine }, Pair { ground: :fair_bank, gear: :seine })
  var plan = no_plan
  plan.choose(far, 100)
  plan.choose(Pair { ground: :sandwick_bay, gear: :gillnet }, 173)
  for (typed, taken) in [
    (77, 77), (78, 78), (79, 78), (-1, 0), (Int.max_value(), 78), (Int.min_value(), 0),
  ] {
    plan.choose(near, typed)
    expect (plan.days(near), plan.days(far)) == (taken, 100)
    expect (plan.gear_days(:seine), plan.total_days()) == (100 + taken, 273 + taken)
  }
}
