import widgets/range_slider { Range }
import ./leases { no_leases }
import ./made_up { books }
import ./sailing_plan { no_plan }
import ./slices { by_pair }
import ./way { Way }

test "a plan that would be cut short, or that uses a thin pair, is never suggested" {
  var plan = no_plan
  plan.choose(Pair { ground: :fair_bank, gear: :seine }, 100)
  expect judge(plan, books, by_pair(books.trips, Way {}), no_leases) is not none
  expect judge(
    plan,
    books,
    by_pair(books.trips, Way {
      months: Range { low: 1, high: 1 },
      depths: Range { low: 60, high: 60 },
    }),
    no_leases,
  ) is none
  plan.choose(Pair { ground: :the_ridges, gear: :otter_trawl }, 240)
  expect judge(plan, books, by_pair(books.trips, Way {}), each(none, some(no_leases))) is none
}
