// The steps to the screens whose figures other page tests write out, so that page.tests can compare
// them with the model. The lists are kept by hand, so add to them when you pin a new screen.
import ./steps { Step }

pub const brushes: List<List<Step>> = [
  [],
  [:ground(:long_hole)],
  [:ground(:long_hole), :gear(:seine)],
  [:ground(:long_hole), :gear(:seine), :ground(:sandwick_bay)],
  [:ground(:long_hole), :bands(0, 1)],
  [:ground(:the_ridges), :gear(:seine)],
  [:ground(:the_edge), :bands(0, 0)],
  [:ground(:north_reef), :gear(:seine), :months(4, 4)],
  [:ground(:north_reef), :gear(:selective_trawl), :bands(0, 4)],
  [:bands(8, 10)],
  [:bands(8, 11)],
  [:months(1, 1)],
  [:months(1, 1), :bands(0, 0)],
  [:months(3, 4)],
  [:months(6, 8)],
  [:months(8, 8)],
  [:tile(none, :selective_trawl)],
]

pub const leases: List<List<Step>> = [
  [:hint],
  [:gear(:selective_trawl), :hint],
  [:lease(500)],
  [:lease(3000)],
  [:lease(3000), :months(1, 6)],
  [:lease(5000)],
  [:lease(5000), :ground(:long_hole)],
  [:lease(5000), :ground(:long_hole), :bands(0, 1)],
  [:lease(999_999_999)],
  [:lease(25_000), :obstacle, :lease(5000)],
  [
    :gear(:selective_trawl),
    :species(:cod), :lease(9069), :species(:haddock), :lease(117_432), :species(:saithe),
    :lease(100_000),
    :species(:hake), :lease(25_449), :species(:monkfish), :lease(12_091),
  ],
  [
    :ground(:long_hole), :gear(:seine), :months(5, 8), :species(:cod), :lease(3000),
    :species(:hake), :lease(10_000),
  ],
  [:gear(:seine), :months(5, 8), :species(:cod), :lease(25_000), :species(:hake), :lease(10_000)],
  [:ready_made(2)],
  [:ready_made(2), :lease(0)],
  [:gear(:selective_trawl), :ready_made(5)],
  [:ground(:north_reef), :gear(:selective_trawl), :bands(0, 4), :lease(5000)],
  [:ground(:fair_bank), :gear(:gillnet), :lease(21_654)],
  [:ground(:fair_bank), :gear(:gillnet), :lease(21_655)],
  [:gear(:seine), :ground(:fair_bank), :ground(:the_edge), :ready_made(1)],
  [:gear(:seine), :ground(:fair_bank), :ground(:the_edge), :ready_made(2)],
  [:ground(:long_hole), :gear(:gillnet), :months(1, 5), :ready_made(2)],
]

pub const revisions: List<List<Step>> = [
  [:revise(:cod, 0)],
  [:revise(:cod, 0), :lease(8000)],
  [:revise(:cod, 0), :months(1, 1)],
  [:revise(:cod, 110_472)],
  [:revise(:cod, 120_000)],
  [:revise(:cod, 120_000), :lease(8000)],
  [:revise(:cod, 140_000)],
  [:revise(:cod, 140_000), :revise(:hake, 180_000)],
  [:revise(:hake, 180_000)],
  [:revise(:cod, 256_000)],
  [:revise(:cod, 0), :revise(:hake, 0), :hint],
]

// This is the plan that helpers.tests opens.
const sample_plan: List<Step> = [
  :days(:fair_bank, :seine, 100),
  :days(:fair_bank, :selective_trawl, 100),
  :days(:the_edge, :gillnet, 100),
]

fn sample_plan_then(more: List<Step>) -> List<Step> { sample_plan + more }

pub const plans: List<List<Step>> = [
  sample_plan,
  sample_plan_then([:bands(0, 4)]),
  sample_plan_then([:months(5, 8)]),
  sample_plan_then([:lease(3000)]),
  sample_plan_then([:revise(:haddock, 700_000)]),
  sample_plan_then([:lease(3000), :gear(:seine), :revise(:haddock, 700_000)]),
  sample_plan_then([:days(:sandwick_bay, :seine, 500)]),
  sample_plan_then([:days(:the_ridges, :otter_trawl, 50)]),
  sample_plan_then([:days(:the_ridges, :otter_trawl, 50), :lease_lack]),
  sample_plan_then([:days(:the_ridges, :otter_trawl, 50), :lease(4333)]),
  [:days(:fair_bank, :seine, 1)],
  [:months(4, 4), :days(:north_reef, :seine, 20)],
  [:revise(:cod, 0), :revise(:hake, 0), :days(:fair_bank, :seine, 100)],
  [:revise(:cod, 0), :revise(:hake, 0), :days(:fair_bank, :seine, 100), :lease_lack],
  [:suggest(false)],
  [:suggest(true)],
  [:revise(:plaice, 132_101), :suggest(false)],
]
