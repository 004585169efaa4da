import ./trips { Month }

type Band = Int where 0 <= it < 12

fn read(query: Str) -> Choices { Choices.from_params(url.parse_query(query)) }

const sample = Choices {
  way: Way {
    grounds: [:fair_bank, :long_hole],
    gears: [:seine],
    depths: Range { low: 160, high: 200 },
    months: Range { low: 5, high: 8 },
  },
  leases: Leases(Weights { cod: 3000, hake: 10_000 }),
}

// Links that have been sent out depend on these names.
expect sample.query()
  == "ground=fair_bank&ground=long_hole&gear=seine&depths=160-219&months=5-8&cod=3000&hake=10000"

expect Choices { allowances: Allowances(Weights { ..originals.weights, hake: 180_000 }) }.query()
  == "hake_allowance=180000"

expect Choices {}.query() == "" and read("") == Choices {}

test "any choices read back from their address" (
  grounds: List<Ground>,
  gears: List<Gear>,
  bands: (Band, Band),
  months: (Month, Month),
  wanted: Weights,
  days: [[u8; 6]; 4],
  revisions: [u16?; 6],
) {
  way = Way {
    grounds: Ground.all.filter(ground => grounds.has(ground)),
    gears: Gear.all.filter(gear => gears.has(gear)),
    depths: Range { low: min(bands.0, bands.1) * 20, high: max(bands.0, bands.1) * 20 },
    months: Range { low: min(months.0, months.1), high: max(months.0, months.1) },
  }

  choices = Choices {
    way,
    leases: Leases(wanted),
    plan: SailingPlan.by(pair => Int(days[Int(pair.gear)][Int(pair.ground)])),
    allowances: Allowances(
      Weights.by(species => revisions[Int(species)].map(it => Int(it) * 25) else original(species))
    ),
  }

  expect read(choices.query()) == choices
}

test "a part that makes no sense is ignored, wherever it is" {
  part = each(
    "ground=atlantis",
    "ground=",
    "gear",
    "gear=long_hole",
    "=",
    "%zz=%ff",
    "allowance=9",
    "tuna=5",
    "depths=30-79",
    "depths=40-70",
    "depths=80-59",
    "depths=0-259",
    "depths=-20-39",
    "depths=40",
    "months=0-3",
    "months=5-9",
    "months=6-2",
    "months=may",
    "months=1-2-3",
    "months=1-99999999999999999999",
    "cod=lots",
    "cod=",
    "cod=12.5",
    "cod=5+000",
    "cod=-",
    "seine_at_fair_bank=many",
    "seine_at_fair_bank=",
    "seine_at_fair_bank=1.5",
    "seine_at_atlantis=5",
    "fair_bank_at_seine=5",
    "cod_allowance=many",
    "cod_allowance=",
    "cod_allowance=140000.5",
    "tuna_allowance=140000",
    "cod_allowance=128000",
  )
  expect read(part) == Choices {}
  expect read("{part}&{sample.query()}") == sample
  expect read("{sample.query()}&{part}") == sample
}

test "a lease outside the offer is moved to its nearest end" {
  for (text, kg) in [
    ("25000", 25_000), ("25001", 25_000), ("99999999999999999999", 25_000), ("-1", 0),
    ("-99999999999999999999", 0),
  ] {
    expect read("cod={text}&hake=7").leases.taken == Weights { cod: kg, hake: 7 }
  }
}

test "a choice that's repeated counts once, and the first that makes sense wins" {
  expect read("gear=gillnet&gear=seine&gear=gillnet&cod=5&cod=6&months=2-2&months=3-4").query()
    == "gear=seine&gear=gillnet&months=2-2&cod=5"
}

test "days that a pair can't have are moved to the nearest end" {
  for (text, days) in [("178", 178), ("179", 178), ("99999999999999999999", 178), ("-1", 0)] {
    expect read("seine_at_fair_bank={text}").plan.total_days() == days
  }
}

test "a gear's grounds take their days in the tiles' order, whatever the order of the address" {
  written =
    "gillnet_at_the_edge=100&seine_at_the_edge=9&seine_at_fair_bank=150&seine_at_sandwick_bay=150"
  expect read(written).query()
    == "seine_at_sandwick_bay=150&seine_at_fair_bank=28&gillnet_at_the_edge=100"
}

expect read("seine_at_long_hole=x&seine_at_long_hole=5&seine_at_long_hole=6").query()
  == "seine_at_long_hole=5"

test "an allowance that's out of range is moved to the nearest end, and is no lease" {
  for (text, kg) in [
    ("256000", 256_000), ("256001", 256_000), ("99999999999999999999", 256_000),
    ("110471", 110_471), ("110470", 110_471), ("0", 110_471), ("-1", 110_471),
  ] {
    expect read("cod_allowance={text}&cod=7").query() == "cod=7&cod_allowance={kg}"
  }
}

expect read("cod_allowance=x&cod_allowance=140000&cod_allowance=150000").query()
  == "cod_allowance=140000"

type Name =
  | ground
  | gear
  | depths
  | months
  | cod
  | cod_allowance
  | seine_at_fair_bank
  | seine_at_the_edge

test "whatever an address says, it's rewritten as one that means the same" (
  parts: List<(Name, Int, Int?)>,
  damage: Text,
) {
  texts = parts.map(((name, first, last)) => "{name.name}={first}{last.map(it => "-{it}") else ""}")
  choices = read(texts.join("&") + damage)
  expect read(choices.query()) == choices
}
