import ./room { Room }
import ./species { Weights }
import ./trips { DaysAtSea, Gear, Ground, Meters, Month, Trip }

// A trip for a test, which names only the details that matter to it.
pub fn trip(
  landed: Weights,
  days: DaysAtSea = 1,
  ground: Ground = :fair_bank,
  gear: Gear = :seine,
  depth_meters: Meters = 100,
  month: Month = 1,
) -> Trip {
  Trip { id: 0, boat: "Tern", month, day: 1, ground, gear, depth_meters, days, landed }
}

// Room for a test in which the year is too long to matter.
pub fn unhurried(quota: Weights) -> Room { Room { quota, days: 1_000_000 } }
