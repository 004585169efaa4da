// All that a person has chosen, and how it's written in the page's address.
import url { Param }
import widgets/range_slider { Range }
import ./leases { Leases, no_leases }
import ./made_up { on_offer }
import ./species { Species, Weights }
import ./trips { Gear, Ground }
import ./way { Way, all_depths, all_months, band_meters }

pub data Choices { way: Way = Way {}, leases: Leases = no_leases }

// As in "ground=long_hole&depths=160-219&cod=3000". It's empty if nothing is chosen.
pub fn Choices.query(self) -> Text {
  var query = ""
  for ground in @way.grounds { url.add_param(edit query, "ground", ground.name) }
  for gear in @way.gears { url.add_param(edit query, "gear", gear.name) }
  if @way.depths != all_depths {
    url.add_param(edit query, "depths", span_text(@way.depths, band_meters))
  }

  if @way.months != all_months {
    url.add_param(edit query, "months", span_text(@way.months, 1))
  }

  for species in Species.all {
    kg = @leases.taken.kg(species)
    if kg > 0 { url.add_param(edit query, species.name, "{kg}") }
  }

  query
}

// Anyone can write an address, so a part that makes no sense is ignored, and the rest are kept. The
// type of `leases` holds them to the offer.
pub fn Choices.from_params(params: [Param]) -> Choices {
  claim every species: Species {
    result.leases.taken.kg(species) == 0 or params.any(param => param.name == species.name)
  }

  claim is_on_chart(result.way.depths, all_depths, 20)
    and is_on_chart(result.way.months, all_months, 1)
  claim every ground: Ground {
    result.way.grounds.has(ground) == params.has(Param { name: "ground", value: ground.name })
  }

  claim every gear: Gear {
    result.way.gears.has(gear) == params.has(Param { name: "gear", value: gear.name })
  }

  way = Way {
    grounds: Ground.all.filter(ground => params.has(Param { name: "ground", value: ground.name })),
    gears: Gear.all.filter(gear => params.has(Param { name: "gear", value: gear.name })),
    depths: read_span(params, "depths", all_depths, band_meters),
    months: read_span(params, "months", all_months, 1),
  }

  Choices { way, leases: Leases(Weights.by(species => read_lease(params, species))) }
}

// A brush that the chart's own slider could have made.
spec fn is_on_chart(span: Range, whole: Range, step: Int) -> Bool {
  whole.low <= span.low <= span.high <= whole.high
    and span.low % step == 0
    and span.high % step == 0
}

// A span is written to the far end of its last column, as the page prints it.
fn span_text(span: Range, step: Int) -> Text { "{span.low}-{span.high + step - 1}" }

fn parse_span(text: Str, whole: Range, step: Int) -> Range? {
  require step >= 1
  claim if result is some(span) { is_on_chart(span, whole, step) }

  (first, some(last)) = text.cut('-') else return none
  low = try first.parse_digits(10)
  high = (try last.parse_digits(10)) - (step - 1)
  if not (whole.low <= low <= high <= whole.high) { return none }
  if low % step != 0 or high % step != 0 { return none }
  Range { low, high }
}

fn read_span(params: [Param], name: Str, whole: Range, step: Int) -> Range {
  for param in params {
    if param.name == name and parse_span(param.value, whole, step) is some(span) { return span }
  }

  whole
}

// A negative weight is nearest to no lease, and one with too many digits for an Int to all of it.
fn read_lease(params: [Param], species: Species) -> Int {
  for Param { name, value } in params {
    if name != species.name { continue }
    if value.to_int() is some(kg) { return max(kg, 0) }
    if not value.is_empty() and value.bytes.all(byte => byte.is_digit()) {
      return on_offer.kg(species)
    }
  }

  0
}
