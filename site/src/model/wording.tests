// How the model expects figures to be written. It doesn't use words.stet, which it checks.
import ../rules/species { Species, Weights }
import ../rules/trips { Trip }
import ./made_up_year { date_of }
import ./plain { Stop }

pub const months: List<Text> = [
  "January", "February", "March", "April", "May", "June", "July", "August", "September", "October",
  "November", "December",
]

pub fn money(pounds: Int) -> Text {
  "{if pounds < 0 { "−" } else { "" }}£{pounds.abs().with_commas()}"
}

pub fn thousands(pounds: Int) -> Text {
  "{money(pounds / 1000 + (if pounds % 1000 >= 500 { 1 } else { 0 }))}k"
}

pub fn kilograms(kg: Int) -> Text { "{kg.with_commas()} kg" }

pub fn total_kg(trips: [Trip]) -> Int { trips.sum(trip => plain.weight(trip.landed)) }

pub fn tonnes(trips: [Trip]) -> Text {
  exact = F64(total_kg(trips)) / 1000.0
  exact.to_fixed(if exact == 0.0 or exact >= 9.95 { 0 } else { 1 })
}

pub fn so_many(number: Int, noun: Str) -> Text {
  if number == 1 { "1 {noun}" } else { "{number.with_commas()} {noun}s" }
}

pub fn landings(trips: [Trip]) -> Text {
  if trips.is_empty() { return "no trips" }
  "{kilograms(total_kg(trips))} from {so_many(trips.size, "trip")} and {so_many(plain.days_at_sea(trips), "day")} at sea"
}

pub fn listed(items: [Text]) -> Text {
  match items {
    [] => ""
    [one] => one
    [one, other] => "{one} and {other}"
    else => "{items[0]}, {listed(items[1..])}"
  }
}

pub fn names(stop: Stop) -> Text { listed(stop.run_out.map(species => species.name)) }

pub fn labels(stop: Stop) -> Text {
  if stop.run_out.is_empty() { return "Year ends first" }
  stop.run_out[0].label + names(stop)[stop.run_out[0].name.size..]
}

pub fn run_out(stop: Stop) -> Text {
  if stop.run_out.is_empty() { return "the year ends" }
  if stop.run_out.size == 1 { "{names(stop)} runs out" } else { "{names(stop)} run out" }
}

pub fn headline(stop: Stop) -> Text {
  if stop.run_out.is_empty() { return "The year ends first" }
  if stop.run_out.size == 1 {
    "{labels(stop)} runs out first"
  } else {
    "{labels(stop)} run out together"
  }
}

pub fn when(stop: Stop) -> Text {
  if stop.run_out.is_empty() { return "on 31 December" }
  "around {date_of(stop).day} {months[date_of(stop).month - 1]}"
}

pub fn each_lease(leased: Weights) -> List<Text> {
  Species.all
    .filter(species => leased.kg(species) > 0)
    .map(species => "{kilograms(leased.kg(species))} of {species.name}")
}

pub fn leases(leased: Weights) -> Text { listed(each_lease(leased)) }
