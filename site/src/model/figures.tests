// Every figure that the page should print for some choices, worked out by the model.
import ../rules/made_up { books, on_offer }
import ../rules/species { Species, Weights }
import ../rules/trips { Gear, Ground, Trip }
import ./made_up_year { PlainTile, allowance, brushed, day_of, days_left, own, stop_with, tiles }
import ./plain { PlainChoices, Stop, cost, weight, worth }
import ./steps { obstacles, on_slider, ready_made, with_one }
import ./wording { headline, kilograms, money, so_many, thousands, tonnes }

// The texts of all that a selector matches.
pub type Figures = List<(Text, List<Text>)>

pub fn figures(choices: PlainChoices) -> Figures {
  var all = charts(choices) + grid(choices) + tables(choices)
  if stop_with(choices, choices.leased) is some(stop) {
    all += verdict(choices, stop) + leasing(choices) + ladder(choices)
  } else {
    all += nothing_to_project(brushed(choices))
  }

  all.push((".choice", chips(choices)))
  all
}

pub fn at_ground(choices: PlainChoices, ground: Ground) -> List<Trip> {
  brushed(PlainChoices { ..choices, grounds: [ground] })
}

pub fn with_gear(choices: PlainChoices, gear: Gear) -> List<Trip> {
  brushed(PlainChoices { ..choices, gears: [gear] })
}

pub fn by_band(choices: PlainChoices) -> List<List<Trip>> {
  List.filled_by(12, band => brushed(PlainChoices {
    ..copy choices,
    depths: (band * 20, band * 20 + 19),
  }))
}

pub fn by_month(choices: PlainChoices) -> List<List<Trip>> {
  List.filled_by(8, at => brushed(PlainChoices { ..copy choices, months: (at + 1, at + 1) }))
}

fn charts(choices: PlainChoices) -> Figures {
  [
    ("#grounds small", Ground.all.map(ground => "{tonnes(at_ground(choices, ground))} t")),
    ("#gears small", Gear.all.map(gear => "{tonnes(with_gear(choices, gear))} t")),
    (".by-depth small", by_band(choices).map(trips => tonnes(trips))),
    (".by-month small", by_month(choices).map(trips => tonnes(trips))),
  ]
}

pub fn only_if(is_shown: Bool, text: Str) -> List<Text> {
  if is_shown { [text] } else { [] }
}

fn verdict(choices: PlainChoices, stop: Stop) -> Figures {
  trips = brushed(choices)
  empty = trips.count(trip => weight(trip.landed) == 0)
  including = if empty == 0 {
    ""
  } else {
    ", including {so_many(empty, "trip")} that caught nothing"
  }

  leasing = if choices.leased == Weights {} { "" } else { " with your leases" }
  var all: Figures = [
    ("#verdict", [headline(stop)]),
    ("#summary", ["{headline(stop)}, leaving {money(worth(stop.uncaught))} uncaught"]),
    ("#stop", ["Fishing like this{leasing}, the boats stop {wording.when(stop)}."]),
    (
      "#figures dd",
      [
        money(worth(stop.uncaught)),
        kilograms(weight(stop.uncaught)),
        money(worth(stop.caught)),
        kilograms(weight(stop.caught)),
        stop.days.with_commas(),
        "shared by all the boats",
      ],
    ),
    (
      "#leftovers .amount",
      Species.all.map(species => {
        if stop.run_out.has(species) {
          "runs out"
        } else {
          money(plain.in_pounds(stop.uncaught.kg(species) * species.sale_pence))
        }
      }),
    ),
    ("#basis", ["Based on {wording.landings(trips)}{including}."]),
    ("footer .caution", only_if(trips.size < 5, "That's too few trips to plan a season on.")),
  ]

  // The style sheet hides this label where the days tied up are too few to hold it.
  tied_up = 365 - day_of(stop)
  if tied_up <= 0 { all.push((".tied-up", [])) }
  if tied_up > 30 { all.push((".tied-up", ["Tied up for {tied_up} days"])) }
  all
}

fn nothing_to_project(trips: [Trip]) -> Figures {
  (title, why) = if trips.is_empty() {
    (
      "Nobody has fished this way",
      "No trip matches all that you've picked, so there's no catch to run forward.",
    )
  } else {
    (
      "The nets came up empty",
      "The boats spent {so_many(plain.days_at_sea(trips), "day")} at sea this way, and landed nothing. No allowance would run out, and all that remains would go uncaught.",
    )
  }

  [
    ("#nothing :is(h2, p)", [title, why]),
    ("#summary", ["There's no catch to run forward"]),
    ("#verdict, #hint, #deal, #ladder", []),
  ]
}

pub fn tile_name(tile: PlainTile) -> Text {
  place = if tile.ground is some(ground) { "at {ground.label}" } else { "across all grounds" }
  "{tile.gear?.label else "All gear"} {place}"
}

fn grid(choices: PlainChoices) -> Figures {
  all = tiles(choices)
  best = all
    .filter(tile => tile.counts() and tile.stop?.caught != Weights {})
    .min_by(tile => tile.stop.map(stop => worth(stop.uncaught)) else 0)
  var names = List<Text>()
  var values = List<Text>()
  var blank = List<Text>()
  var dashed = List<Text>()
  var pressed = List<Text>()
  var advice = List<Text>()
  for tile in all {
    stop = tile.stop else {
      blank.push(if tile.trips == 0 { "No trips" } else { "No catch" })
      continue
    }

    value = thousands(worth(stop.uncaught)) + (if best == tile { " ★" } else { "" })
    names.push(wording.labels(stop))
    values.push(value)
    if not tile.counts() { dashed.push(value) }
    if tile.choices == choices { pressed.push(value) }
    if best == tile {
      advice.push("★ {tile_name(tile)} leaves the least uncaught: {money(worth(stop.uncaught))}.")
    }
  }

  counted = all.filter(tile => tile.counts())
  advice += only_if(
    not counted.is_empty() and counted.all(tile => tile.stop?.caught == Weights {}),
    "None of the tiles that count would land any more fish.",
  )
  advice += only_if(
    not dashed.is_empty(),
    "Dashed tiles don't count, since they have too few trips.",
  )
  [
    (".tile .species", names),
    (".tile strong", values),
    (".tile.blank", blank),
    (".tile.thin strong", dashed),
    (".tile[aria-pressed=true] strong", pressed),
    ("#advice", [advice.join(" ")]),
  ]
}

pub data Unlocked { leased: Weights, stop: Stop, days: Int, kg: Int, pounds: Int }

// The brushed trips have to have caught something.
pub fn unlocked(choices: PlainChoices, leased: Weights) -> Unlocked {
  before = stop_with(choices, Weights {}) else panic("there's no catch")
  stop = stop_with(choices, leased) else panic("there's no catch")
  Unlocked {
    leased,
    stop,
    days: stop.days - before.days,
    kg: weight(stop.caught) - weight(before.caught),
    pounds: worth(stop.caught) - worth(before.caught),
  }
}

// The species on the slider, and what none of it, the useful part and the whole offer would unlock.
pub fn slider(choices: PlainChoices) -> (Species, Unlocked, Unlocked, Unlocked) {
  species = on_slider(choices) else panic("there's no catch")
  whole = with_one(choices.leased, species, on_offer.kg(species))
  useful_kg = plain.usable(brushed(choices), own(choices), whole, days_left).kg(species)
  (
    species,
    unlocked(choices, with_one(whole, species, 0)),
    unlocked(choices, with_one(whole, species, useful_kg)),
    unlocked(choices, whole),
  )
}

fn leasing(choices: PlainChoices) -> Figures {
  (species, _, useful, whole) = slider(choices)
  price = (F64(species.lease_pence) / 100.0).to_fixed(2)
  stops = if whole.stop.run_out.size == 1 { "stops" } else { "stop" }
  reach = if whole.stop.run_out == [species] {
    "Even with all of it, {species.name} still runs out first."
  } else if whole.stop.run_out.is_empty() {
    "The boats could use {kilograms(useful.leased.kg(species))} before the year ends."
  } else {
    "The boats could use {kilograms(useful.leased.kg(species))} before {wording.names(whole.stop)} {stops} them."
  }

  deal = unlocked(choices, choices.leased)
  obstacle = match deal.stop.run_out.size {
    0 => "The year ends before any species stops the boats."
    1 => "{wording.labels(deal.stop)} stops the boats now."
    else => "{wording.labels(deal.stop)} stop the boats now."
  }

  var all: Figures = [
    ("#leasing h2", ["What would leasing more {species.name} unlock?"]),
    ("#leasing [aria-selected=true]", [species.label]),
    ("#obstacle p", [obstacle]),
    ("#obstacle button", obstacles(choices).map(other => "Go to {other.name}")),
    ("#offer", ["{kilograms(on_offer.kg(species))} is on offer at £{price} a kilogram. {reach}"]),
    ("#lease-chart .top", [thousands(max(whole.pounds, cost(whole.leased)))]),
    (
      "#deal dd",
      [
        money(deal.pounds),
        "{kilograms(deal.kg)} in {so_many(deal.days, "more day")}",
        money(cost(deal.leased)),
        "for {kilograms(weight(deal.leased))} in all",
        money(deal.pounds - cost(deal.leased)),
        "before fuel and crew",
      ],
    ),
  ]

  // The style sheet hides this label where the unused stretch is too narrow for it.
  if useful.leased.kg(species) * 4 < on_offer.kg(species) * 3 {
    all.push((".unused", ["Unused: {wording.run_out(whole.stop)}"]))
  }

  all
}

const no_use_leasing = "No lease would add to this year's catch."

fn hint(choices: PlainChoices, suggested: Weights?) -> Text {
  if choices.leased != Weights {} {
    deal = unlocked(choices, choices.leased)
    return "Your leases cost {money(cost(deal.leased))}, and unlock {money(deal.pounds)} of fish."
  }

  deal = unlocked(choices, suggested else return no_use_leasing)
  "Leasing {wording.leases(deal.leased)} for {money(cost(deal.leased))} would unlock {money(deal.pounds)} of fish."
}

fn outcome(deal: Unlocked) -> Text {
  date = if deal.stop.run_out.is_empty() { "" } else { " {wording.when(deal.stop)}" }
  "{so_many(deal.days, "more day")}, until {wording.run_out(deal.stop)}{date}"
}

fn terms(deal: Unlocked) -> Text { "Lease {wording.leases(deal.leased)}" }

fn ladder(choices: PlainChoices) -> Figures {
  rungs = ready_made(choices).map(leased => unlocked(choices, leased))
  [
    ("#hint p", [hint(choices, rungs.first()?.leased)]),
    ("#ladder .terms", rungs.map(terms)),
    ("#ladder strong", rungs.map(rung => money(rung.pounds - cost(rung.leased)))),
    ("#ladder button small", rungs.map(outcome)),
    ("#ladder p", only_if(rungs.is_empty(), no_use_leasing)),
    (
      "#ladder [aria-pressed=true] .terms",
      rungs.filter(rung => rung.leased == choices.leased).map(terms),
    ),
  ]
}

fn account(choices: PlainChoices, species: Species) -> List<Text> {
  (left, leased) = (own(choices).kg(species), choices.leased.kg(species))
  caught = stop_with(choices, choices.leased)?.caught.kg(species) else 0
  var cell = allowance(choices, species).with_commas()
  if choices.revised[Int(species)] is not none {
    cell.add(" Originally {books.allowance.kg(species).with_commas()}")
  }

  if left == 0 {
    cell.add(
      " It can't go below the {kilograms(plain.landed(books.trips, species))} already landed."
    )
  }

  var row: List<Text> = [species.label, cell]
  for kg in [plain.landed(books.trips, species), left, leased, caught, left + leased - caught] {
    row.push(kg.with_commas())
  }

  row
}

fn log_entry(trip: Trip) -> List<Text> {
  total = if weight(trip.landed) == 0 { "Nothing" } else { weight(trip.landed).with_commas() }
  details: List<Text> = [
    "{trip.day} {wording.months[trip.month - 1][..3]}",
    trip.boat,
    trip.ground.label,
    trip.gear.label,
    "{trip.depth_meters}",
    "{trip.days}",
    total,
  ]
  details + Species.all.map(species => trip.landed.kg(species).with_commas())
}

fn tables(choices: PlainChoices) -> Figures {
  latest = brushed(choices).reversed()
  [
    ("#ledger tbody td", Species.all.flat_map(species => account(choices, species))),
    ("#trips h2", ["The {so_many(latest.size, "trip")} that you've brushed"]),
    ("#trips tbody td:not([colspan])", latest[..min(10, latest.size)].flat_map(log_entry)),
  ]
}

fn chips(choices: PlainChoices) -> List<Text> {
  (first, last) = (wording.months[choices.months.0 - 1], wording.months[choices.months.1 - 1])
  var all = only_if(choices.planned.sum() > 0, "{so_many(choices.planned.sum(), "day")} planned")
  for at, species in Species.all {
    if choices.revised[at] is some(kg) { all.push("{species.label} revised to {kilograms(kg)}") }
  }

  for ground in choices.grounds { all.push(ground.label) }
  for gear in choices.gears { all.push(gear.label) }
  all += only_if(choices.depths != (0, 239), "{choices.depths.0}–{choices.depths.1} m")
  all += only_if(choices.months != (1, 8), if first == last { first } else { "{first} to {last}" })
  all + wording.each_lease(choices.leased).map(lease => "{lease} leased")
}
