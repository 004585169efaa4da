// All that a person has chosen, and how it's written in the page's address.
import url { Param }
import widgets/range_slider { Range }
import ./allowances { Allowances, original, originals }
import ./leases { Leases, no_leases }
import ./sailing_plan { SailingPlan, no_plan }
import ./species { Species, Weights }
import ./trips { Gear, Ground, Pair, pairs }
import ./way { Way, all_depths, all_months, band_meters }

pub data Choices {
  way: Way = Way {},
  leases: Leases = no_leases,
  plan: SailingPlan = no_plan,
  allowances: Allowances = originals,
}

// As in "ground=long_hole&depths=160-219&cod=3000&seine_at_fair_bank=100&hake_allowance=180000".
// It's empty if nothing is chosen.
pub fn Choices.query(self) -> Text {
  var query = ""
  for ground in @way.grounds { url.add_param(edit query, "ground", ground.name) }
  for gear in @way.gears { url.add_param(edit query, "gear", gear.name) }
  if @way.depths != all_depths {
    url.add_param(edit query, "depths", span_text(@way.depths, band_meters))
  }

  if @way.months != all_months {
    url.add_param(edit query, "months", span_text(@way.months, 1))
  }

  for species in Species.all {
    kg = @leases.taken.kg(species)
    if kg > 0 { url.add_param(edit query, species.name, "{kg}") }
  }

  for pair in pairs {
    days = @plan.days(pair)
    if days > 0 { url.add_param(edit query, pair_name(pair), "{days}") }
  }

  for species in Species.all {
    if @allowances.is_revised(species) {
      url.add_param(edit query, allowance_name(species), "{@allowances.kg(species)}")
    }
  }

  query
}

fn pair_name(pair: Pair) -> Text { "{pair.gear.name}_at_{pair.ground.name}" }

fn allowance_name(species: Species) -> Text { "{species.name}_allowance" }

// Anyone can write an address, so a part that makes no sense is ignored, and the rest are kept. The
// types of `leases`, `plan` and `allowances` hold each to its limits.
pub fn Choices.from_params(params: [Param]) -> Choices {
  claim every species: Species {
    result.leases.taken.kg(species) == 0 or params.any(param => param.name == species.name)
  }

  claim every pair: Pair {
    result.plan.days(pair) == 0 or params.any(param => param.name == pair_name(pair))
  }

  claim every species: Species {
    not result.allowances.is_revised(species)
      or params.any(param => param.name == allowance_name(species))
  }

  claim is_on_chart(result.way.depths, all_depths, 20)
    and is_on_chart(result.way.months, all_months, 1)
  claim every ground: Ground {
    result.way.grounds.has(ground) == params.has(Param { name: "ground", value: ground.name })
  }

  claim every gear: Gear {
    result.way.gears.has(gear) == params.has(Param { name: "gear", value: gear.name })
  }

  way = Way {
    grounds: Ground.all.filter(ground => params.has(Param { name: "ground", value: ground.name })),
    gears: Gear.all.filter(gear => params.has(Param { name: "gear", value: gear.name })),
    depths: read_span(params, "depths", all_depths, band_meters),
    months: read_span(params, "months", all_months, 1),
  }

  Choices {
    way,
    leases: Leases(Weights.by(species => read_amount(params, species.name) else 0)),
    plan: SailingPlan.by(pair => read_amount(params, pair_name(pair)) else 0),
    allowances: Allowances(
      Weights.by(species => read_amount(params, allowance_name(species)) else original(species))
    ),
  }
}

// A brush that the chart's own slider could have made.
spec fn is_on_chart(span: Range, whole: Range, step: Int) -> Bool {
  whole.low <= span.low <= span.high <= whole.high
    and span.low % step == 0
    and span.high % step == 0
}

// A span is written to the far end of its last column, as the page prints it.
fn span_text(span: Range, step: Int) -> Text { "{span.low}-{span.high + step - 1}" }

fn parse_span(text: Str, whole: Range, step: Int) -> Range? {
  require step >= 1
  claim if result is some(span) { is_on_chart(span, whole, step) }

  (first, some(last)) = text.cut('-') else return none
  low = try first.parse_digits(10)
  high = (try last.parse_digits(10)) - (step - 1)
  if not (whole.low <= low <= high <= whole.high) { return none }
  if low % step != 0 or high % step != 0 { return none }
  Range { low, high }
}

fn read_span(params: [Param], name: Str, whole: Range, step: Int) -> Range {
  for param in params {
    if param.name == name and parse_span(param.value, whole, step) is some(span) { return span }
  }

  whole
}

// A negative amount is nearest to 0, and one with too many digits for an Int to the most.
fn read_amount(params: [Param], wanted: Str) -> Int? {
  for Param { name, value } in params {
    if name != wanted { continue }
    if value.to_int() is some(amount) { return max(amount, 0) }
    if not value.is_empty() and value.bytes.all(byte => byte.is_digit()) { return Int.max_value() }
  }

  none
}
