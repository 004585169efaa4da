// How the page writes its figures.
import widgets/range_slider { Range }
import ./rules/calendar
import ./rules/mixture { Mixture }
import ./rules/money { Pounds }
import ./rules/season { Season }
import ./rules/species { Species, Weights }
import ./rules/trips { Pair }
import ./rules/way { band_meters }

pub fn pounds(sum: Pounds) -> Text {
  if sum < 0 { "−£{(-sum).with_commas()}" } else { "£{sum.with_commas()}" }
}

pub fn thousands_of_pounds(sum: Pounds) -> Text { "{pounds((sum + 500) / 1000)}k" }

pub fn price(pence: Int) -> Text { "£{pence / 100}.{(pence % 100).zero_pad(2)}" }

pub fn kg(weight: Int) -> Text { "{weight.with_commas()} kg" }

// A chart has room only for whole tonnes, unless there are very few.
pub fn tonnes(weight: Int) -> Text {
  (F64(weight) / 1000.0).to_fixed(if 0 < weight < 9950 { 1 } else { 0 })
}

pub fn count(number: Int, noun: Str) -> Text {
  "{number.with_commas()} {noun}{if number == 1 { "" } else { "s" }}"
}

// Groups the digits in a table's cell, if it holds a number.
pub fn with_commas(cell: Str) -> Text { cell.to_int()?.with_commas() else cell }

pub fn list(items: [Text]) -> Text {
  last = items.last() else return ""
  if items.size == 1 { last } else { "{items[..items.size - 1].join(", ")} and {last}" }
}

pub fn capitalized(text: Str) -> Text {
  initial = text.first_bytes(1)
  initial.upper_ascii() + text[initial.size..]
}

pub fn names(several: [Species]) -> Text { list(several.map(species => species.name)) }

// The species as the subject of a verb, as in "cod runs" or "cod and hake run".
pub fn with_verb(several: [Species], verb: Str) -> Text {
  "{names(several)} {verb}{if several.size == 1 { "s" } else { "" }}"
}

// What stops the boats, as in "cod runs out" or "the year ends".
pub fn ending(exhausted: [Species]) -> Text {
  if exhausted.is_empty() { "the year ends" } else { "{with_verb(exhausted, "run")} out" }
}

pub fn headline(exhausted: [Species]) -> Text {
  order = if exhausted.size > 1 { "together" } else { "first" }
  capitalized("{ending(exhausted)} {order}")
}

pub const no_use_leasing = "No lease would add to this year's catch."

pub fn leases(leased: Weights) -> Text {
  named = Species.all.filter(species => leased.kg(species) > 0)
  list(named.map(species => "{kg(leased.kg(species))} of {species.name}"))
}

pub fn pair(both: Pair) -> Text { "{both.gear.label} at {both.ground.label}" }

pub fn landings(mixture: Mixture) -> Text {
  if mixture.trips == 0 { return "no trips" }
  "{kg(mixture.landed.total())} from {count(mixture.trips, "trip")} and {count(mixture.days, "day")} at sea"
}

pub fn depths(bands: Range) -> Text { "{bands.low}–{bands.high + band_meters - 1} m" }

pub fn months(span: Range) -> Text {
  (first, last) = (calendar.month_name(span.low), calendar.month_name(span.high))
  if first == last { first } else { "{first} to {last}" }
}

// When the fleet will have spent this many more days at sea.
pub fn when(season: Season, days_at_sea: Int) -> Text {
  around(calendar.day_reached(season, days_at_sea))
}

pub fn around(day_of_year: Int) -> Text {
  (month, day) = calendar.month_and_day(day_of_year)
  "around {day} {calendar.month_name(month)}"
}

// How much of a whole a part is, for the size of a mark. Nothing is 0% of nothing.
pub fn percent(part: Int, whole: Int) -> F64 {
  if whole == 0 { 0.0 } else { (F64(part) * 10_000.0 / F64(whole)).round() / 100.0 }
}

expect pounds(-1170) == "−£1,170"
expect (count(1, "trip"), count(1548, "day")) == ("1 trip", "1,548 days")
expect headline([]) == "The year ends first"
expect headline([:hake]) == "Hake runs out first"
expect headline([:cod, :saithe, :hake]) == "Cod, saithe and hake run out together"
expect (percent(1, 3), percent(0, 0)) == (33.33, 0.0)
expect [0, 440, 9949, 12_600].map(tonnes) == ["0", "0.4", "9.9", "13"]
expect [30, 205].map(price) == ["£0.30", "£2.05"]
