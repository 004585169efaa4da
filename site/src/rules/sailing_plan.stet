import ./calendar { days_at_sea_left }
import ./made_up { books }
import ./trips { Gear, Ground, Pair }

pub type Days = Int where it >= 0

const days_by_gear: List<Days> =
  Gear.all.map(gear => days_at_sea_left(books.trips.filter(trip => trip.gear == gear)))

// The days at sea that the boats with this gear have left this year. No brush changes them.
pub fn days_left(gear: Gear) -> Days { days_by_gear[Int(gear)] }

// Each gear's days on each ground. The page keeps them in this type, and no other file can write
// them, so nothing that's typed, suggested or put in the address can give a gear too many.
pub type SailingPlan { by_gear: [[Days; 6]; 4] }
  claim every gear: Gear {
    Ground.all.sum(ground => @by_gear[Int(gear)][Int(ground)]) <= days_left(gear)
  }

pub const no_plan = SailingPlan { by_gear: [[0; 6]; 4] }

// If a gear's grounds want too many days, they take theirs in the tiles' order until none are left.
pub fn SailingPlan.by(wanted: fn(Pair) -> Int) -> SailingPlan {
  claim every gear: Gear { are_in_turn(result.by_gear[Int(gear)], gear, wanted) }
  claim every pair: Pair { result.days(pair) <= max(wanted(pair), 0) }

  SailingPlan {
    by_gear: [
      in_turn(:otter_trawl, wanted),
      in_turn(:selective_trawl, wanted),
      in_turn(:seine, wanted),
      in_turn(:gillnet, wanted),
    ],
  }
}

spec fn are_in_turn(days: [Days; 6], gear: Gear, wanted: fn(Pair) -> Int) -> Bool {
  every ground: Ground {
    days[Int(ground)]
      == max(0, min(wanted(Pair { ground, gear }), days_left(gear) - days[..Int(ground)].sum()))
  }
}

fn in_turn(gear: Gear, wanted: fn(Pair) -> Int) -> [Days; 6] {
  claim are_in_turn(result, gear, wanted)
  claim Ground.all.sum(ground => result[Int(ground)]) <= days_left(gear)

  var days: [Days; 6] = [0; 6]
  for at, ground in Ground.all {
    days[at] = wanted(Pair { ground, gear }).clamp(0, days_left(gear) - days[..at].sum())
  }

  days
}

pub fn SailingPlan.days(self, pair: Pair) -> Days { @by_gear[Int(pair.gear)][Int(pair.ground)] }

pub fn SailingPlan.gear_days(self, gear: Gear) -> Days {
  claim result <= days_left(gear)
  claim every ground: Ground { @days(Pair { ground, gear }) <= result }

  Ground.all.sum(ground => @days(Pair { ground, gear }))
}

pub fn SailingPlan.total_days(self) -> Days {
  claim (result == 0) == every pair: Pair { @days(pair) == 0 }

  Gear.all.sum(gear => @gear_days(gear))
}

// The days that the gear's other pairs leave for this one.
pub fn SailingPlan.most_days(self, pair: Pair) -> Days {
  days_left(pair.gear) - @gear_days(pair.gear) + @days(pair)
}

// Changes one pair's days. A number that it can't have is moved to the nearest end.
pub fn SailingPlan.choose(edit self, pair: Pair, days: Int) {
  spec elsewhere = Ground.all.sum(ground => if ground == pair.ground {
    0
  } else {
    (old self).days(Pair { ground, gear: pair.gear })
  })

  claim @days(pair) == max(0, min(days, days_left(pair.gear) - elsewhere))
  claim every other: Pair { other == pair or @days(other) == (old self).days(other) }

  allowed = days.clamp(0, @most_days(pair))
  @by_gear[Int(pair.gear)][Int(pair.ground)] = allowed
}
